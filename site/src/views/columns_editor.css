.segmented, .segmented button { flex: 1; width: 100% }
.lane { padding: 4px 8px 8px; border-radius: 12px; background: var(--muted) }
.lane > .row { margin: 0 0 4px 4px; font-size: 12px }
.lane :global(.cards > li > button) { margin-top: 3px }

.lane :global(.cards:not(:has(li)))::before {
  content: "Add a block, or drag one here.";
  padding: 8px;
  color: var(--muted-foreground);
  text-align: center;
}

.block-card { flex: 1; min-width: 0 }
.block-card .fields { margin: 4px 10px 12px -26px }
.top { display: flex; align-items: center; padding-inline-end: 4px }

.block-title {
  display: flex;
  flex: 1;
  gap: 8px;
  align-items: center;
  justify-content: start;
  min-width: 0;
  height: 38px;
}

.block-title span { overflow: hidden; text-overflow: ellipsis; white-space: nowrap }
.block-title :global(svg) { flex: none; color: var(--primary-text) }
