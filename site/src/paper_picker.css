.papers { grid-template-columns: repeat(3, 1fr) }

/* Each shape grows from the same shorter side. */
.sheet { min-width: 0.9rem; min-height: 0.9rem; border: 1.5px solid; border-radius: 1px }
