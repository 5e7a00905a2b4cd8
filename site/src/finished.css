/* It doesn't grow with the link, which would move the Title box while it's being typed in. */
textarea {
  width: 100%;
  height: calc(6lh + 1.25rem);
  min-height: 0;
  font: 0.8rem / 1.35 ui-monospace, monospace;
  word-break: break-all;
  resize: none;
}

.notice { flex: 1; align-self: center; color: var(--muted-foreground); }

@media (width >= 40rem) and (height < 30rem) {
  .finished { width: 38rem; max-width: none; padding-block: 1rem; }
  textarea { height: calc(3lh + 1.25rem); }
  footer { margin-top: 0.5rem; }
}
