/* The top border is the strip of red felt behind a piano's keys. */
.keys { position: relative; box-sizing: content-box; aspect-ratio: 34; border-top: 5px solid #a3202e }

.key {
  --top: #e9e3d6;
  --front: #fffefa;
  position: absolute;
  top: 0;
  display: flex;
  flex-direction: column;
  align-items: center;
  justify-content: end;
  gap: 3px;
  height: 100%;
  min-width: 0;
  min-height: 0;
  padding: 0 0 6px;
  container-type: inline-size;
  border: solid #3d352f;
  border-width: 0 1px 0 0;
  border-radius: 0 0 5px 5px;
  background: linear-gradient(var(--top), var(--front) 45%);
  box-shadow: inset 0 -4px #0002;
  color: #6b6258;
  font-size: 0.75rem;
  cursor: pointer;
}

.key.black {
  --top: #0d0b0a;
  --front: #2e2926;
  z-index: 1;
  height: 60%;
  border: 0;
  box-shadow: inset 0 -5px #fff2, 1px 2px 4px #0008;
  color: #cfc6ba;
}

.key:hover { --front: #fff0c4 }
.key.black:hover { --front: #6b5630 }
.key.in-step, .key[aria-pressed="true"] { --front: #ffdf8a; color: #1d1a17; font-weight: bold }
.key.black:is(.in-step, [aria-pressed="true"]) { --top: #6b5630; --front: #e5b748 }
.key:focus-visible { outline: 3px solid #1668d9; outline-offset: -3px }

.test-badge { position: absolute; top: 6%; width: min(2rem, 52cqw); aspect-ratio: 1; translate: -50%; border-radius: 50%; background: #1d1a17; color: #fff }
.black .test-badge { top: 10%; width: min(2rem, 90cqw); background: #fff; color: #1d1a17 }
.test-badge :global(svg) { position: absolute; inset: 15%; width: 70%; height: 70% }

@container (width < 32px) { .key-name { display: none } }
