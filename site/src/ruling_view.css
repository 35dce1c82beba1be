.may_stay { --tone: var(--stays) }
.to_ask { --tone: var(--to-ask) }
.must_leave, .tied_late { --tone: var(--leaves) }
.absent, .vacant { --tone: var(--muted-foreground) }

.tally { display: flex; flex-wrap: wrap; align-items: center; gap: .4rem 1rem; margin: 0 }
.tally p { margin: 0 }
.seats { display: flex; flex-wrap: wrap; align-items: center; gap: 4px; print-color-adjust: exact }

.seat {
  display: grid;
  place-content: center;
  width: 1.5rem;
  height: 1.5rem;
  border: 1.5px solid var(--tone);
  border-radius: 50%;
  color: var(--tone);
  font-size: .8rem;
}

.seat :global(svg) { width: .85rem; height: .85rem; stroke-width: 2.5 }
.seat.may_stay { background: var(--tone); color: var(--card) }
.seat.to_ask { border-style: dashed }
.seat.absent { opacity: .5 }
.quorum-line { width: 2px; height: 2rem; margin-inline: 2px; background: var(--foreground) }

.groups { display: grid; grid-template-columns: repeat(auto-fit, minmax(11rem, 1fr)); gap: .5rem }

.group {
  padding: .6rem .8rem;
  border-radius: var(--radius);
  background: color-mix(in srgb, var(--tone) 8%, transparent);
}

.group h3 {
  color: var(--tone);
  font-size: .75rem;
  letter-spacing: .04em;
  text-transform: uppercase;
}

.group p { margin: .25rem 0 0; color: var(--muted-foreground) }
.group ul { margin: .25rem 0 0; padding: 0; list-style: none }
.group li { margin: 0 }
.group small { display: block; margin-bottom: .2rem; color: var(--muted-foreground) }
.group.may_stay li { display: inline-block; white-space: pre-wrap }
.group.may_stay li:not(:last-child)::after { content: ", " }
.own { font-weight: 700 }
