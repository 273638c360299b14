.pace { grid-template-columns: auto 1fr 1fr; align-items: center }
.pace label { min-height: 2rem; padding-inline: 0.75rem; font-size: 1rem }
