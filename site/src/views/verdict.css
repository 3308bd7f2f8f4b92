.verdict {
  display: flex;
  flex-wrap: wrap;
  align-items: center;
  gap: 1.25rem 2rem;
  padding: clamp(1.1rem, 3vw, 1.75rem) clamp(1.1rem, 3vw, 2rem);
  background: var(--tone);
  color: var(--on-tone);
}
[data-tone=go] { --tone: var(--go); --on-tone: #fff }
[data-tone=turn] { --tone: var(--turn); --on-tone: #2b1d02 }
[data-tone=late] { --tone: var(--late); --on-tone: #fff }

.advice { display: grid; flex: 99 1 22rem; gap: .35rem }
.context { font-size: .85rem; font-weight: 600; letter-spacing: .05em; text-transform: uppercase; opacity: .9 }
h2 { color: inherit; font-size: clamp(1.9rem, 4.5vw, 2.8rem); line-height: 1.08 }
.detail { font-size: 1.1rem }
