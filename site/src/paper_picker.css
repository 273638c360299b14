.papers { display: grid; grid-template-columns: repeat(3, 1fr); gap: 0.5rem }

.papers label {
  position: relative;
  display: flex;
  justify-content: center;
  align-items: center;
  gap: 0.5rem;
  min-height: 2.4rem;
  border-radius: var(--radius);
  background: var(--paper);
  box-shadow: 0 1px 2px #0003;
}

.papers input { position: absolute; width: 100%; height: 100%; margin: 0; opacity: 0; cursor: pointer }
.papers label:hover { background: #fff }
.papers label:has(:checked) { background: var(--primary); color: var(--primary-foreground) }
.papers label:has(:focus-visible) { outline: 2px solid var(--foreground); outline-offset: 2px }

/* Each shape grows from the same shorter side. */
.sheet { min-width: 0.9rem; min-height: 0.9rem; border: 1.5px solid; border-radius: 1px }
