.choices { display: grid; grid-template-columns: repeat(3, 1fr); gap: 6px }
.choices + .choices { padding-top: 12px; border-top: 1px solid var(--border) }
.choices button { flex-direction: column; gap: 4px; height: auto; padding-block: 8px }
.swatch { width: 36px; height: 36px; border: 5px solid; border-radius: 50% }
.specimen { font-size: 24px; font-weight: 400; line-height: 1.2 }
