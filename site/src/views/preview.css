.preview { display: flex; flex: 1; flex-direction: column; height: 100%; min-height: 0 }
.bar { display: flex; flex: none; flex-wrap: wrap; border-bottom: 1px solid var(--border) }
.bar :global([role=tablist]) { flex: auto; margin: 0 0 -1px; padding-inline: 20px }
.bar label { align-self: center; margin: 0; padding: 6px 20px; font-size: 12.5px }

.html-text { min-height: 100%; background: var(--background) }

.typescript {
  width: min(80ch, 100% - 24px);
  margin: 28px auto;
  padding: clamp(16px, 4%, 32px);
  border-radius: 2px;
  background: var(--card);
  box-shadow: 0 1px 4px #0002;
  font-family: ui-monospace, Menlo, Consolas, monospace;
  font-size: 13.5px;
  line-height: 1.55;
  white-space: pre-wrap;
  overflow-wrap: anywhere;
}

.typescript, .gap { position: relative }
.gap { height: 20px; font-size: 0 }
.lost { opacity: 0.4 }
