@import "stet/look";

/* Ink blue on warm paper, with a book face for headings, as in a minute book. */
@palette { color: #27467a; gray: warm }

:root {
  --font-heading: "Iowan Old Style", "Palatino Linotype", Palatino, Charter, Georgia, serif;
  --font-size: 15px;

  /* Each of these means the same on every screen. */
  --stays: light-dark(#1d7048, #6fcf9b);
  --leaves: light-dark(#b0302b, #f4938c);
  --to-ask: light-dark(#8f5d00, #e9bb5c);
}

h1 { font-size: 1.9rem }
h2 { font-family: var(--font-heading); font-size: 1.3rem }
td.wrap { padding-block: .6rem; overflow-wrap: anywhere }
.alert { max-width: none }
nav .badge { background: var(--to-ask); color: var(--background); font-weight: 600 }

/* Signing in */
.lobby { display: grid; grid-template-columns: 1fr 1fr; min-height: 100dvh }

.lobby > aside {
  display: grid;
  align-content: center;
  gap: 1rem;
  padding: clamp(1.5rem, 6vw, 6rem);
  background: #1c3156;
  color: #dfe6f3;
}

.lobby > aside > * { margin: 0 }
.lobby > aside svg { width: 3rem; height: 3rem; color: #e3c37c }
.lobby > aside h2 { font-size: clamp(1.8rem, 4vw, 2.8rem); color: #fff }
.lobby > aside p { max-width: 26rem; font-size: 1.15rem }
.lobby > main { place-self: center; width: min(100%, 27rem); padding: 1.5rem }

@media (max-width: 48rem) {
  .lobby { grid-template: auto 1fr / 1fr }
  .lobby > main { align-self: start }
}

.signed-out { visibility: hidden }
.sign-in-again { width: 26rem; border: 0; background: none; box-shadow: none }
.sign-in-again[open] { display: grid; gap: 1rem }
.sign-in-again > .row { order: -1 }
.sign-in-again::backdrop { background: var(--background) }

/* Parts that several screens use */
.person {
  display: inline-flex;
  align-items: center;
  gap: .55rem;
  color: inherit;
  font-weight: 500;
  text-decoration: none;
}

.person .avatar { width: 1.75rem; height: 1.75rem; font-size: .7rem }

.prompt { display: flex; flex-wrap: wrap; align-items: center; justify-content: space-between }
.picker { display: grid; gap: .4rem }

/* A dialog may be drawn in a table's cell, and would inherit its alignment. */
.form-dialog { width: 32rem; text-align: start; white-space: normal; font-weight: normal }
.form-dialog > h2 { margin-bottom: 1rem }

/* The meetings on offer for an item. A long title mustn't push its day out of sight. */
.destinations [role=menuitem] { max-width: 26rem; padding-block: .25rem; white-space: normal }

/* A declaration */
.progress { display: grid; gap: .4rem }
.progress p { margin: 0; font-weight: 600 }
.progress progress { width: 100% }

.questions {
  padding: 0;
  border: 1px solid var(--border);
  border-radius: var(--radius);
  background: var(--card);
  list-style: none;
}

.questions > li {
  display: flex;
  flex-wrap: wrap;
  align-items: center;
  gap: .6rem 1.5rem;
  padding: .85rem 1.1rem;
}

.questions > li + li { border-top: 1px solid var(--border) }
.questions > li > :first-child { flex: 1 1 16rem; overflow-wrap: anywhere }
.questions h3 { margin: 0; font-size: 1.1rem }
.questions h3 ~ p { margin: .1rem 0 0; font-size: .875rem }
.answer { color: var(--stays) }
.answer.has-tie { color: var(--leaves) }
.due .answer { color: var(--to-ask) }
.interests li > div, .interests li > div small { white-space: normal; overflow-wrap: anywhere }

@media print {
  .no-print { display: none !important }
}
