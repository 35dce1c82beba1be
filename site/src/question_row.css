.choices { display: flex; gap: .5rem }
.choices svg { color: var(--muted-foreground) }
.no-tie { --tone: var(--stays) }
.tie { --tone: var(--leaves) }

.choices [aria-pressed=true] {
  border-color: var(--tone);
  background: color-mix(in srgb, var(--tone) 12%, var(--card));
  color: var(--tone);
}

.choices [aria-pressed=true] :global(svg) { stroke-width: 3 }
.kinds { display: grid; gap: .6rem }
.kinds small { display: block; font-weight: normal }
