.choices { display: flex; gap: .5rem }
.no-tie { --tone: var(--stays) }
.tie { --tone: var(--leaves) }

.choices [aria-pressed=true] {
  border-color: var(--tone);
  background: color-mix(in srgb, var(--tone) 12%, var(--card));
  color: var(--tone);
}

.kinds { display: grid; gap: .6rem }
.kinds small { display: block; font-weight: normal }
