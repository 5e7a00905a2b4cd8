/* It doesn't grow with the link, which would move the Title box while it's being typed in. */
textarea {
  width: 100%;
  height: calc(6lh + 1.25rem);
  min-height: 0;
  font: 0.8rem / 1.35 ui-monospace, monospace;
  word-break: break-all;
  resize: none;
}

/* This lies in the gap above the buttons, so that it can't move them. */
footer { position: relative; }
.notice { position: absolute; inset: auto 0 calc(100% + 0.25rem); color: var(--muted-foreground); font-size: 0.875rem; line-height: 1.15; text-align: end; }

@media (width >= 40rem) and (height < 30rem) {
  .finished { width: 38rem; max-width: none; padding-block: 1rem; }
  textarea { height: calc(3lh + 1.25rem); }
  footer { margin-top: 0.5rem; }
  .notice { position: static; flex: 1; align-self: center; text-align: start; }
}
