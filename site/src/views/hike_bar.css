.hike-bar { display: flex; flex-wrap: wrap; align-items: center; gap: .25rem 1rem; padding: .5rem clamp(.6rem, 3vw, 2rem); background: var(--panel) }
.row { --gap: .35rem }
button { padding-inline: .6rem }
button, .muted { font-size: .875rem }

/* On a phone, the four controls share one row, and each is tall enough for a thumb. */
@media (max-width: 40rem) {
  .end { flex: 1 1 100%; --gap: 0 }
  .end button { flex: 1; flex-direction: column; gap: .1rem; height: auto; min-height: 3rem; padding-inline: .2rem }
}
