.layers { position: relative; margin-top: 2px }

/* The two layers have to break their lines in the same places. */
.marks, textarea {
  box-sizing: border-box;
  padding: 8px 10px;
  border-width: 1px;
  font: inherit;
  line-height: 1.5;
  white-space: pre-wrap;
  overflow-wrap: break-word;
}

.marks { min-height: 84px; border-style: solid; border-color: transparent; color: transparent }

textarea {
  position: absolute;
  inset: 0;
  width: 100%;
  height: 100%;
  min-height: 0;
  max-height: none;
  overflow: hidden;
  background: transparent;
  resize: none;
}

/* Real bold would be wider than the text in front of it. */
.heavy { -webkit-text-stroke: 0.7px var(--foreground) }

.linked {
  background: color-mix(in srgb, var(--primary) 16%, transparent);
  box-shadow: 0 1.5px 0 var(--primary-text);
}

.link-row { display: grid; grid-template-columns: minmax(0, 1fr) auto; gap: 4px; align-items: center }

/* A phone zooms in on a field whose text is any smaller. */
@media (pointer: coarse) {
  .layers { font-size: 16px }
}
