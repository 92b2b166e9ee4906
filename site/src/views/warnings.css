.alarm {
  display: flex;
  flex: none;
  flex-wrap: wrap;
  gap: 6px 10px;
  align-items: center;
  padding: 9px 20px;
  background: #b23a26;
  color: #fff;
}

.alarm + .alarm { border-top: 1px solid #fff }
.alarm p { flex: 1 1 240px; margin: 0 }
.alarm button { background: #fff; color: #8f2a19 }
