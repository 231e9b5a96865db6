.inspector {
  display: grid;
  gap: 0.45rem;
  padding: 0.45rem 0.7rem;
  border-top: 3px solid var(--ink);
  background: color-mix(in srgb, var(--ink) 7%, var(--card));
}

.row { --gap: 0.1rem; flex-wrap: nowrap }
h3 { flex: 1; margin: 0; font-size: 1.05rem }
input { width: 100% }
