.meeting {
  position: relative;
  display: grid;
  grid-template-columns: auto 1fr auto;
  align-items: center;
  gap: .75rem 1rem;
  overflow-wrap: anywhere;
}

.meeting:hover { border-color: var(--primary) }
.meeting > * { margin: 0 }
.meeting > ul { grid-column: 1 / -1 }
.meeting li:last-child { padding-bottom: 0; border-bottom: 0 }
.meeting h2 a { color: inherit; text-decoration: none }

/* The title's link covers the whole card. */
.meeting h2 a::after { content: ""; position: absolute; inset: 0 }

.day {
  display: grid;
  place-content: center;
  width: 3.5rem;
  height: 3.5rem;
  border-radius: var(--radius);
  background: var(--primary);
  color: var(--primary-foreground);
  font-size: 1.4rem;
  font-weight: 700;
  line-height: 1.1;
  text-align: center;
}

.day small { color: inherit; font-size: .7rem; letter-spacing: .08em; text-transform: uppercase }

.steps {
  display: grid;
  grid-template-columns: repeat(auto-fit, minmax(14rem, 1fr));
  gap: 1rem;
  max-width: none;
  padding: 0;
  list-style: none;
  counter-reset: step;
}

.steps li { margin: 0 }

.steps li::before {
  counter-increment: step;
  content: counter(step);
  color: var(--muted-foreground);
  font: 2.2rem var(--font-heading);
}
