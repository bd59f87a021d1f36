.share { position: relative; display: flex }

/* This takes no room, so that nothing moves when it comes or goes. */
[role="status"] { position: absolute; inset: 0 100% 0 auto; display: flex; align-items: center; pointer-events: none }
b { margin-right: 4px; padding: 2px 10px; border-radius: 99px; background: var(--true); color: var(--night); font-size: .8125rem; white-space: nowrap }

form { gap: 10px }
h2, p { margin: 0 }
textarea { resize: none; word-break: break-all }

/* It shares the title's row, since one more row would push the hand off a phone's screen.
   There's no room beside it, so its answer shows on top of it. */
@media (max-width: 1060px) {
  .share { position: absolute; top: 4px; right: 0 }
  .share button { height: 30px; min-height: 0; padding: 0 8px }
  [role="status"] { inset: 0; align-items: stretch }
  b { display: grid; flex: 1; place-items: center; margin: 0; padding: 0; border-radius: 8px }
}
