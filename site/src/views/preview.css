.preview { display: flex; flex: 1; flex-direction: column; height: 100%; min-height: 0 }
.preview :global([role=tablist]) { flex: none; margin: 0; padding-inline: 20px }
.stage { flex: 1; margin: 0; padding: 0; overflow: auto; background: var(--muted) }
.source { min-height: 100%; background: var(--background) }

.typescript {
  width: min(80ch, 100% - 24px);
  margin: 28px auto;
  padding: clamp(16px, 4%, 32px);
  border-radius: 2px;
  background: var(--card);
  box-shadow: 0 1px 4px #0002;
  font-family: ui-monospace, Menlo, Consolas, monospace;
  font-size: 13.5px;
  line-height: 1.55;
  white-space: pre-wrap;
  overflow-wrap: anywhere;
}

.typescript, .gap { position: relative }
.gap { height: 20px; font-size: 0 }
.lost { opacity: 0.4 }
