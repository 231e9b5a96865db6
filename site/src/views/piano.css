.piano-frame { position: relative }

.piano {
  overflow-x: auto;
  border-radius: 12px;
  background: linear-gradient(#3a302b, #17120f 14%, #251d19 55%, #0e0b09 76%);
  box-shadow: 0 10px 24px -12px #0009;
  scrollbar-color: #b99a5b #17120f;
  user-select: none;
}

.case { min-width: 100%; padding-block: 14px 8px }

.zoom { position: absolute; top: 0; right: 0; width: 9rem; height: 3.3rem }
