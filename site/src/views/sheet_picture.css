.face { display: block }
.lost { opacity: 0.4 }

/* A row that's lost is faded as a whole. */
:global(.lost-row) .lost { opacity: 1 }

.box {
  display: block;
  padding: 20px min(4%, 12px);
  border: 1px dashed;
  text-align: center;
  background: color-mix(in srgb, currentColor 6%, transparent);
}

.box :global(svg) { display: block; margin: 0 auto 4px }
.box small { display: inline-block; width: 100%; font-size: 12px; line-height: 16px }

img:not([hidden]) { display: block; width: 100% }
