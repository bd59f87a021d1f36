.threat {
  display: grid;
  grid-template-columns: 2.1rem 1fr;
  align-items: center;
  gap: 10px;
  margin: -3px -6px;
  padding: 4px 6px;
  border-radius: 8px;
  font-size: .83rem;
  text-align: start;
  white-space: normal;
}

.threat:hover { background: #ffffff10 }
b { padding: 2px 0; border-radius: 6px; background: #ff7a7822; color: var(--false); text-align: center }
