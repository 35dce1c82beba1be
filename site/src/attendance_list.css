.attendance { display: flex; flex-flow: row wrap; gap: .4rem; margin: 0 }
.attendance legend small { margin-inline-start: .4rem; font-weight: normal }

.attendance label {
  margin: 0;
  padding: .25rem .75rem .25rem .6rem;
  border: 1px solid var(--border);
  border-radius: 1rem;
  background: var(--card);
  color: var(--foreground);
  font-size: .875rem;
  opacity: 1;
}

.attendance .away {
  background: none;
  color: var(--muted-foreground);
  text-decoration: line-through;
}
