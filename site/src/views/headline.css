.headline { display: flex; align-items: center; justify-content: center; gap: 14px; min-height: 40px; margin-bottom: 8px }
p { margin: 0; color: var(--undecided); font-size: .95rem; line-height: 1.2; text-align: center }
strong { color: var(--owner, white); font: 600 1.15rem/1 var(--font-heading) }
.two-lines { flex-direction: column; gap: 0 }

.past { --owner: white; justify-content: space-between; gap: 6px; padding: 0 6px 0 12px; border-radius: 12px; background: #ffffff14 }

.past p { text-align: start }

.over {
  border-radius: 12px;
  background: linear-gradient(90deg, transparent, color-mix(in srgb, var(--owner, white) 26%, transparent), transparent);
  animation: unfurl .7s ease-out;
}

.over strong { font-size: 1.4rem }

@keyframes unfurl { from { opacity: 0; scale: .6 } }

@media (max-width: 560px) {
  .past p { font-size: .85rem }
  .past strong { font-size: 1rem }
}
