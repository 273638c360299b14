ol {
  display: grid;
  grid-template-columns: repeat(auto-fill, minmax(min(100%, 22rem), 1fr));
  gap: 0.75rem;
  margin: 0;
  padding: 0;
  list-style: none;
}

li { margin: 0 }

.leaf { display: flex; justify-content: start; align-items: center; gap: 0.5rem; height: 100%; padding-inline-start: 0.4rem }
.leaf :global(.specimen) { flex: none; width: 6rem; height: 6rem }

.account { display: grid; gap: 0.15rem; line-height: 1.3 }
.date { color: var(--primary-text); font-size: 0.85rem; font-style: italic }
