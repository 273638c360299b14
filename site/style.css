@import "stet/look";

@palette { color: #b8322a; gray: warm }

:root {
  --font-sans: "Iowan Old Style", "Palatino Linotype", Palatino, Georgia, serif;
  --font-heading: var(--font-sans);
  --font-size: 1rem;
  --radius: 6px;
  --paper: #fdf7e7;
  --faded-ink: #62554a;
}

html, body, main { background: #eadfc8 }
svg { stroke-linecap: round; stroke-linejoin: round }

button:not(.primary, .plain) { background: var(--paper); box-shadow: 0 1px 2px #0003 }
button:not(.primary, .plain):enabled:hover { background: #fff }

.hint { color: var(--faded-ink); font-size: 0.9rem; line-height: 1.3; overflow-wrap: anywhere }

/* The poster is as large as it can be while it and its controls fit in the window. */
main {
  max-width: calc(25rem + max(44rem, (100dvh - 9.5rem) * 4 / 3));
  margin: 0 auto;
  padding: 1.25rem 1.5rem 3rem;
}

.desk {
  display: grid;
  grid-template:
    "title    showcase" auto
    "controls showcase" 1fr / 20rem minmax(0, 1fr);
  gap: 1rem 2rem;
}

.desk > header { grid-area: title; display: grid; gap: 0.5rem; line-height: 1.35 }
h1 svg { display: block; width: 100%; max-width: 20rem }
/* The poster stays in view while the lower controls are used. */
.showcase { grid-area: showcase; display: grid; grid-template-columns: minmax(0, 1fr); gap: 0.9rem; align-self: start; position: sticky; top: 1.25rem }
.controls { grid-area: controls; display: grid; gap: 0.75rem; align-content: start }
.controls fieldset { margin: 0; padding: 0; border: 0 }
.controls legend { margin-bottom: 0.4rem; padding: 0 }
.controls :is(label, legend) { font-size: 1rem; font-weight: 700 }

.words { display: grid; gap: 0.3rem }
.words textarea { field-sizing: fixed; background: var(--paper); font-size: 1.1rem; line-height: 1.2; letter-spacing: 0.04em }

/* A row of radio buttons that look like buttons. */
.choices { display: grid; gap: 0.5rem }

.choices label {
  position: relative;
  display: flex;
  justify-content: center;
  align-items: center;
  gap: 0.5rem;
  min-height: 2.4rem;
  border-radius: var(--radius);
  background: var(--paper);
  box-shadow: 0 1px 2px #0003;
}

.choices input { position: absolute; width: 100%; height: 100%; margin: 0; opacity: 0; cursor: pointer }
.choices label:hover { background: #fff }
.choices label:has(:checked) { background: var(--primary); color: var(--primary-foreground) }
.choices label:has(:focus-visible) { outline: 2px solid var(--foreground); outline-offset: 2px }

.keepsakes { display: flex; flex-wrap: wrap; align-items: start; gap: 0.5rem }
.keepsakes button { min-height: 2.6rem }
.keepsakes .hint { flex: 1 1 22rem }

section { margin-top: 2.5rem }
section > .hint { margin: 0.2rem 0 0.9rem }

/* A small sheet of paper that can be pressed. */
.leaf {
  width: 100%;
  padding: 0.6rem 0.9rem;
  border-radius: 3px;
  background: var(--paper);
  box-shadow: 0 1px 2px #0003;
  text-align: start;
}

.leaf:hover { box-shadow: 0 3px 10px #3a240a55 }
.leaf[aria-pressed="true"] { box-shadow: 0 0 0 2px var(--primary) }

@media (max-width: 56rem) {
  main { padding: 1rem 0.75rem 2rem }
  h1 svg { max-width: 14rem }
  .desk { grid-template: "title" "easel" "controls" "keepsakes" / minmax(0, 1fr) }
  .showcase { display: contents }
  .easel { grid-area: easel }
  .keepsakes { grid-area: keepsakes; display: grid; grid-template-columns: auto auto }
  .keepsakes :is(.share, .hint) { grid-column: 1 / -1 }
}
