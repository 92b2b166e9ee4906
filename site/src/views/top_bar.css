/* The bar's lower edge is striped like an airmail envelope. */
header {
  display: flex;
  gap: 8px;
  align-items: center;
  padding: 10px 16px 15px;
  background:
    repeating-linear-gradient(-45deg, #c8452f 0 14px, #0000 0 24px, #3563a8 0 38px, #0000 0 48px)
      bottom / 100% 5px no-repeat,
    var(--card);
}

hgroup { margin-inline: 4px auto }
h1 { margin: 0; font: bold 22px/1.1 Georgia, serif }
hgroup p { margin: 0; font-size: 12px; line-height: 1.3 }

.stamp {
  display: grid;
  flex: none;
  place-items: center;
  width: 34px;
  height: 38px;
  outline: 4px dotted var(--card);
  outline-offset: -2px;
  background: #c8452f;
  color: #fff;
}

.copiers { display: flex; gap: 8px }

@media (width < 760px) {
  header { flex-wrap: wrap; gap: 8px 0 }
  h1 { margin-inline-start: 4px; font-size: 19px }
  .copiers { width: 100% }
  .copiers button { flex: 1 }
}
