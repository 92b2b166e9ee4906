.stage {
  flex: 1 0 var(--least-height);
  margin: 0;
  padding: 0;
  overflow: auto;
  background: var(--muted);
}
