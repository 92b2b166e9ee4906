.app { display: flex; flex-direction: column; height: 100dvh }
main, .showing { display: flex; flex: 1; flex-direction: column; min-height: 0; margin: 0; padding: 0 }

/* If the window is too short, a pane scrolls. With no panes the page does, under its tabs. */
.app:has(:global(.sides)) { height: auto; min-height: 100dvh }
