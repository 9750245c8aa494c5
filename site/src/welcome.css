.welcome { display: grid; grid-template-rows: 1fr auto; min-height: 100dvh }
.halves { width: min(62rem, 100%); margin: auto; padding: 2rem 1rem; align-items: center }
h1 { color: var(--primary-text); font-size: clamp(2.25rem, 5vw, 3.25rem); line-height: 1.1 }
.lead { font-size: 1.25rem }
ol { display: grid; gap: 0.25rem; color: var(--muted-foreground) }
