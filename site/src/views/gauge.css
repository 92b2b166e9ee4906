.gauge { flex: none; padding: 12px 20px 10px; border-bottom: 1px solid var(--border) }
.reading { display: flex; gap: 10px; align-items: center; margin: 0 auto 0 0 }
.html-size { font-size: 22px; font-variant-numeric: tabular-nums; letter-spacing: -0.02em }
.limit { display: flex; gap: 8px; align-items: center }
.limit .input { width: 130px }
.details { row-gap: 0; color: var(--muted-foreground); font-size: 12.5px }
.details label { color: var(--foreground); font-size: inherit }

.ruler { position: relative; margin-block: 6px; padding-block: 7px }

.track {
  position: relative;
  display: flex;
  height: 16px;
  overflow: hidden;
  border-radius: 5px;
  background: var(--border);
}

.piece { flex: none; background: #4a72ad; box-shadow: inset -1px 0 var(--background) }
.piece.frame { background: #9aa6b8 }
.piece.open { background: #e9a825 }

.beyond {
  position: absolute;
  inset: 0;
  background: repeating-linear-gradient(-45deg, #c8452f50 0 3px, #0000 0 7px);
}

.excess { position: absolute; inset-block: 0; background: #dc4428e6 }

/* The real slider is unseen, and overhangs by half a thumb so that its ends meet the track's. */
.ruler input {
  position: absolute;
  inset: 0 -8px;
  width: calc(100% + 16px);
  max-width: none;
  height: 100%;
  margin: 0;
  opacity: 0;
  cursor: ew-resize;
}

.scissors {
  position: absolute;
  top: 0;
  display: grid;
  place-items: center;
  width: 30px;
  height: 30px;
  border: 2px solid var(--background);
  border-radius: 50%;
  background: #c8452f;
  color: #fff;
  translate: -50%;
  rotate: 90deg;
  pointer-events: none;
}

input:focus-visible + .scissors { outline: 2px solid var(--ring) }
