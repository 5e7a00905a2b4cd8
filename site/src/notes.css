.notes { display: flex; justify-content: center; gap: 2%; }

.note {
  display: flex;
  flex: 1 1 auto;
  overflow: hidden;
  border-radius: 0.45rem;
  background: var(--muted);
  color: var(--muted-foreground);
  font-size: clamp(0.7rem, 1.2vw, 0.95rem);
  font-weight: 700;
  line-height: 1.45rem;
  text-align: center;
  white-space: nowrap;
}

.note span { flex: 1 1 auto; }

/* Each half of a note has the color of the tray that it's about. */
.note.known { color: white; animation: discover 0.5s; }
.known .motion { background: var(--left-felt); }
.known .answer { background: var(--right-felt); }

.summary {
  margin: 0.3rem 0 0.1rem;
  color: var(--muted-foreground);
  font-size: clamp(0.62rem, 1.1vw, 0.8rem);
  line-height: 1.25;
  text-align: center;
}

.summary span { display: block; }
.summary.known { color: var(--foreground); }

@keyframes discover { 35% { scale: 1.3; } }
