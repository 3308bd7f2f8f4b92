.landmarks :global(tr) { --row-background: var(--panel) }
.landmarks :global(tr:has(.chosen)) { --row-background: color-mix(in srgb, var(--turn) 18%, var(--panel)) }
.pin { margin-right: .5rem }
.back { white-space: nowrap }
.via { display: block; color: var(--muted-foreground) }
