@import "stet/look";

@palette { color: #24508f; gray: warm }

:root {
  --font-size: 14px;

  /* The preview and the list of rows keep this much, whatever is above them. */
  --least-height: max(50dvh + 1px, 220px);

  /* The Write and Preview tabs are this high, with the line along their top. */
  --tabs-height: 47px;
}

/* What's scrolled into view stays clear of the Write and Preview tabs. */
:root:has(.sides) { scroll-padding-bottom: var(--tabs-height) }

/* Rows, and the blocks in a column, are both sortable lists of cards. */
.cards { display: grid; grid-template-columns: minmax(0, 1fr); gap: 8px }

.cards > li {
  align-items: start;
  gap: 0;
  margin: 0;
  padding: 0;
  border: 1px solid var(--border);
  border-radius: 10px;
  background: var(--card);
}

.cards > li:has(.row-editor) { border-color: var(--primary); box-shadow: 0 3px 14px #0002 }
.cards > li > button { margin: 11px 2px 0 }

.fields { display: grid; grid-template-columns: minmax(0, 1fr); gap: 12px }

/* The fields reach under the card's handle. */
.row-editor { margin: 4px 12px 10px -24px }
.tools { --gap: 4px }
.fields label { overflow-wrap: anywhere }
.fields label small:not(.danger) { color: var(--muted-foreground) }
