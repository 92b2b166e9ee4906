.app { display: flex; flex-direction: column; height: 100dvh }
main, .showing { display: flex; flex: 1; flex-direction: column; min-height: 0; margin: 0; padding: 0 }

/* If the window is too short, a pane scrolls. With no panes the page does, under its tabs. */
.app:has(.sides) { height: auto; min-height: 100dvh }

.sides {
  position: sticky;
  bottom: 0;
  z-index: 2;
  flex: none;
  margin: 0;
  border-top: 1px solid var(--border);
  background: var(--card);
}

.sides :global([role=tab]) { flex: 1; justify-content: center; height: 46px }
