.cards { display: grid; grid-template-columns: repeat(4, minmax(0, 1fr)); gap: 0.75rem }
.leaf { display: grid; grid-template-columns: minmax(0, 1fr); gap: 0 }
.leaf :global(.specimen) { width: 100%; height: 6.5rem }

.face-name { display: flex; flex-wrap: wrap; justify-content: space-between; align-items: baseline; gap: 0 0.5rem }

@media (max-width: 56rem) {
  .cards { grid-template-columns: repeat(2, minmax(0, 1fr)) }
  .leaf :global(.specimen) { height: 4rem }
  .face-name { flex-direction: column }
}
