.verdict {
  display: flex;
  flex-wrap: wrap;
  align-items: center;
  gap: 1.25rem 2rem;
  padding: clamp(1.1rem, 3vw, 1.75rem) clamp(1.1rem, 3vw, 2rem);
  background: var(--tone);
  color: var(--on-tone);
}
[data-tone=go] { --tone: var(--go); --on-tone: #fff }
[data-tone=turn] { --tone: var(--turn); --on-tone: #2b1d02 }
[data-tone=late] { --tone: var(--late); --on-tone: #fff }

.advice { display: grid; flex: 99 1 22rem; gap: .35rem }
.context { font-size: .85rem; font-weight: 600; letter-spacing: .05em; text-transform: uppercase; opacity: .9 }
h2 { color: inherit; font-size: clamp(1.9rem, 4.5vw, 2.8rem); line-height: 1.08 }
.detail { font-size: 1.1rem }

/* The buttons are large, for a gloved hand on a bumpy trail. */
.choices { display: flex; flex: 1 1 23rem; flex-wrap: wrap; gap: .5rem; min-width: 0 }
.choices:empty { display: none }
button {
  flex: 1 1 8rem;
  height: auto;
  min-height: 2.9rem;
  padding: .4rem .8rem;
  border: 1.5px solid color-mix(in srgb, var(--on-tone) 60%, transparent);
  background: none;
  color: inherit;
  white-space: normal;
  overflow-wrap: anywhere;
}
button:hover { background: color-mix(in srgb, var(--on-tone) 12%, transparent) }
button:focus-visible { outline: 3px solid var(--on-tone); outline-offset: 2px }
button.lead { flex-basis: 100%; min-height: 3.6rem; background: var(--on-tone); color: var(--tone); font-size: 1.15rem; font-weight: 700 }
