.ticks { display: flex; flex-direction: column; gap: .75rem; max-height: 75dvh }

/* A reversed column starts scrolled to its end, where the latest ticks are. */
.scroller { display: flex; flex-direction: column-reverse; overflow-y: auto; overscroll-behavior: contain }
ol { margin: 0; padding: 0; list-style: none }
li { margin: 0; border-top: 1px solid var(--border) }

.tick { display: flex; align-items: center; gap: .6rem; width: 100%; min-height: 3.25rem; padding: .3rem .25rem; outline-offset: -2px; text-align: start }
.tick :global(svg) { flex: none; color: var(--muted-foreground) }
time { flex: none; min-width: 4.75rem; font-weight: 700; font-variant-numeric: tabular-nums }
.name { flex: 1; min-width: 0; overflow-wrap: anywhere }

.rest-buttons { display: flex; flex-wrap: wrap; justify-content: end; gap: .5rem; padding-bottom: .6rem }
.rest-buttons button { min-height: 2.75rem; padding-inline: .7rem; font-size: .875rem }

.reminder { display: flex; flex-wrap: wrap; align-items: center; justify-content: space-between; gap: .5rem; padding: .6rem clamp(1.1rem, 3vw, 2rem); background: color-mix(in srgb, var(--turn) 25%, var(--panel)); font-weight: 600 }
.reminder button { min-height: 2.75rem; padding-inline: .7rem; font-size: .875rem }
