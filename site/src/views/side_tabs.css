.sides {
  --tabs-border: 1px;

  position: sticky;
  bottom: 0;
  z-index: 2;
  flex: none;
  margin: 0;
  border-top: var(--tabs-border) solid var(--border);
  background: var(--card);
}

.sides :global([role=tab]) {
  flex: 1;
  justify-content: center;
  height: calc(var(--tabs-height) - var(--tabs-border));
}
