.split-bar {
  display: flex;
  height: 12px;
  overflow: hidden;
  border-radius: 6px;
  background: rgb(255 255 255 / 0.16);
}

.split-bar i { background: currentColor; transition: flex-grow 0.25s }
