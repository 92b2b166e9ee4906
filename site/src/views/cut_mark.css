/* The mark takes up no room, so the words around it stay where they were. */
#cut { margin-inline: -1.5px; border-left: 3px solid #e0452b }

.line {
  position: absolute;
  inset-inline: 0;
  z-index: 1;
  margin-top: 1lh;
  border-top: 2px dashed #e0452b;
  pointer-events: none;
  user-select: none;
}

#cut.on-top { display: block; float: left; height: 1lh; margin-bottom: -1lh }
.on-top .line { margin-top: 0 }

.flag {
  position: absolute;
  top: -2px;
  right: 0;
  display: flex;
  gap: 5px;
  align-items: center;
  padding: 1px 8px;
  border-radius: 0 0 6px 6px;
  background: #b23a26;
  color: #fff;
  font: 600 11px/18px var(--font-sans);
  letter-spacing: 0;
  white-space: nowrap;
}
