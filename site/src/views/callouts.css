p {
  display: flex;
  align-items: center;
  gap: .75rem;
  padding: .8rem clamp(1.1rem, 3vw, 2rem);
  background: color-mix(in srgb, var(--topic) 25%, var(--panel));
  font-size: 1.1rem;
  font-weight: 600;
}
p :global(svg) { flex: none; width: 1.5rem; height: 1.5rem }
