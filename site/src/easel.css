.easel { display: grid; grid-template-columns: minmax(0, 1fr); gap: 0.9rem; align-content: start }

/* On any paper, it leaves room in the window for its controls and the Save buttons. */
.poster {
  display: block;
  width: 100%;
  max-width: calc(max(33rem, 100dvh - 9.5rem) * var(--shape));
  margin-inline: auto;
  border-radius: 3px;
  box-shadow: 0 1px 2px #0003, 0 10px 28px -8px #3a240a55;
}

.playback { display: flex; flex-wrap: wrap; justify-content: center; align-items: center; gap: 0.6rem 0.9rem }
/* The pace goes below, if it would leave the slider too short. */
.playback input { flex: 1 1 12rem; min-width: 0 }
.play { min-width: 7.5rem }

.subtitle { display: none; min-height: 2lh; line-height: 1.25; font-style: italic; text-align: center }

@media (max-width: 40rem) {
  .easel { gap: 0.6rem }
  .playback input { flex-basis: 4rem }
  .subtitle { display: block }
}
