.divination { display: flex; align-items: center; gap: 1rem }
.almanac b { color: var(--foreground) }

.dial {
  flex: none;
  display: grid;
  place-items: center;
  width: 11.5rem;
  height: 11.5rem;
  border-radius: 50%;
  background: var(--paper);
  box-shadow: 0 1px 2px #0003;
}

.dial > * { grid-area: 1 / 1 }
.dial svg { width: 100% }

/* Each point of the compass is swung out to its bearing, and then turned upright again. */
.dial label {
  position: relative;
  display: grid;
  grid-template-columns: auto;
  place-content: center;
  width: 2.4rem;
  height: 2.4rem;
  border-radius: 50%;
  font-size: 0.85rem;
  transform: rotate(var(--bearing)) translateY(-4.4rem) rotate(calc(-1 * var(--bearing)));
}

.dial input { position: absolute; width: 100%; height: 100%; margin: 0; opacity: 0; cursor: pointer }
.dial label:hover { background: #f3e3bc }
.dial label:has(:checked) { background: var(--primary); color: var(--primary-foreground) }
.dial label:has(:focus-visible) { outline: 2px solid var(--foreground); outline-offset: 2px }

.breadth { display: grid; grid-template-columns: 1fr auto; align-items: baseline; gap: 0.2rem }
.breadth input { grid-column: 1 / -1; width: 100% }
