.window {
  color-scheme: light;
  min-width: 540px;
  min-height: 100%;
  padding-block: 28px;
}

.window.phone {
  box-sizing: content-box;
  width: min(360px, 100% - 36px);
  min-width: 0;
  min-height: 0;
  margin: 24px auto;
  padding: 0;
  border: 10px solid #26282d;
  border-radius: 34px;
  overflow: clip;
  box-shadow: 0 14px 36px #0003;
}

/* The message is styled only by what's inline, as it would be in a mail program. */
.sheet, .sheet * { all: revert }
.sheet { width: 100%; margin-inline: auto; border-spacing: 0; text-wrap: wrap }

.sheet tbody { position: relative; cursor: pointer; scroll-margin: 28px }
.sheet tbody:hover { outline: 2px dashed #6b9be0; outline-offset: -2px }
.sheet tbody.open { outline: 3px solid #4a86dd; outline-offset: -2px }

/* A cut in a column is drawn across that column alone. */
.sheet div { position: relative }
.sheet .lost { opacity: 0.4 }
.sheet .lost-row { filter: grayscale(1); opacity: 0.45 }
.sheet .lost-row .lost { opacity: 1 }
