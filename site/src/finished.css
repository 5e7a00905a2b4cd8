textarea { width: 100%; min-height: 0; font-family: ui-monospace, monospace; word-break: break-all; resize: none; }
.notice { flex: 1; align-self: center; color: var(--muted-foreground); }
