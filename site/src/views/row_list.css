.desk { display: flex; flex: 1; flex-direction: column; height: 100%; min-height: 0 }

.scroller {
  position: relative;
  flex: 1 0 var(--least-height);
  padding: 14px 16px 40px;
  overflow-y: auto;
  outline: none;
}

.hint { margin: 14px 8px; font-size: 12px; text-align: center }

.adders {
  display: grid;
  grid-template-columns: repeat(4, minmax(0, 1fr));
  gap: 5px;
  padding: 14px 16px;
  border-bottom: 1px solid var(--border);
}

.adders h2 { grid-column: 1 / -1; margin: 0 0 3px; font-size: 13px }

.adders button { gap: 4px; padding: 0; font-size: 11px }
.adders :global(svg) { width: 16px; height: 16px; color: var(--primary-text) }

.row-card { flex: 1; min-width: 0; scroll-margin: 16px }

.summary {
  display: grid;
  grid-template-columns: auto minmax(0, 1fr) auto;
  gap: 0 10px;
  align-items: center;
  width: 100%;
  padding: 8px 12px 8px 0;
  text-align: start;
}

.summary strong { overflow: hidden; font-weight: 600; text-overflow: ellipsis; white-space: nowrap }
.summary small { grid-area: 2 / 2; color: var(--muted-foreground) }

.emblem {
  display: grid;
  grid-row: 1 / 3;
  place-items: center;
  width: 32px;
  height: 32px;
  border-radius: 7px;
  background: var(--muted);
  color: var(--primary-text);
}

[aria-expanded=true] .emblem { background: var(--primary); color: var(--primary-foreground) }

.weight, .fate { font-size: 12px; font-variant-numeric: tabular-nums; text-align: end }
.weight { grid-area: 1 / 3; color: var(--muted-foreground) }
.fate { grid-area: 2 / 3; font-weight: 600 }

.note { display: flex; gap: 6px; margin: 0 12px 8px 0; font-size: 12px }
.note :global(svg) { flex: none; margin-top: 2px }
