.remove { min-height: 36px; border: 1px solid var(--edge); border-top: 0; border-radius: 0 0 12px 12px; color: var(--faint); font-size: 0.875rem; text-align: center }
.remove:hover { background: var(--edge); color: var(--cream) }

/* Until it has something to say, it's there just for a screen reader to listen to. */
.removal { margin: 0 }

/* It comes after the tiles, so as not to push them down, and stays in sight as the list scrolls. */
.removal.has-news {
  position: sticky;
  inset-block: 0;
  z-index: 1;
  display: flex;
  align-items: center;
  gap: 14px;
  min-height: 52px;
  margin-block: 12px;
  padding: 6px 8px 6px 14px;
  border-radius: 12px;
  background: var(--edge);
  box-shadow: 0 0 12px var(--night);
}

.removal p { flex: 1 1 auto; min-width: 0; margin: 0; overflow: clip; color: var(--cream); overflow-wrap: anywhere }
