@import "stet/look";

/* The build works out the page's colors from this one. `stet doc PAGE-PARTS.look` has the other settings, and the classes. */
@palette { color: #14568c }

:root {
  --tint: color-mix(in oklab, var(--primary) 9%, var(--card));
  --sea: linear-gradient(115deg, #0b2f4f, #14568c);
  --paper: color-mix(in oklab, var(--primary) 3%, var(--background));
  --failing: light-dark(#c2410c, #fb923c);
  --failing-tint: color-mix(in oklab, var(--failing) 13%, var(--card));
}

.sign-in { width: 100%; max-width: 24rem; margin-inline: auto }
.signed-out { visibility: hidden }
.sign-in-again { width: 26rem; border: 0; background: none; box-shadow: none }
.sign-in-again[open] { display: grid; gap: 1rem }
.sign-in-again > .row { order: -1 }
.sign-in-again::backdrop { background: var(--background) }
fieldset[name=code] { display: contents }

.account { --gap: 0.5rem; color: inherit; text-decoration: none }
.hint { display: block; margin-top: 0.35rem; color: var(--muted-foreground) }
form.details { max-width: 40rem }
.unsaved:has(button, a) { padding: 1rem; border: 1px solid var(--border); border-radius: var(--radius) }

.letter {
  display: inline-grid;
  flex: none;
  place-items: center;
  width: 1.7em;
  height: 1.7em;
  border-radius: 50%;
  background: var(--primary);
  color: var(--primary-foreground);
  font-size: 0.85em;
  font-weight: 700;
  line-height: 1;
}

.explorer-bar { min-height: 2rem }

.pair { display: grid; grid-template-columns: repeat(auto-fit, minmax(min(22rem, 100%), 1fr)); gap: 1rem }
.pair > .card { align-content: start; justify-content: start }
.editor [role=tree] { max-height: 30rem }
.editor [role=tree] :is(.badge, .letter) { margin-inline-end: 0.4rem }
.reusable { --gap: 0.4rem }
.reusable button { max-width: 100%; height: auto; white-space: normal; text-align: start }
.part { --gap: 1rem }
.part > [hidden] { display: none }
.diagram { border: 1px solid var(--border); border-radius: var(--radius); background: var(--paper) }
.sense-check { --gap: 0.35rem; margin-top: auto; padding-top: 1rem; border-top: 1px solid var(--border) }
.prose { max-width: 70ch; white-space: pre-line; overflow-wrap: anywhere }

h2:has(> .letter), h3:has(> .letter) { display: flex; align-items: center; gap: 0.5rem; overflow-wrap: anywhere }

.estimate { display: grid; gap: 1rem 2rem }
.estimate > .stack { --gap: 0.5rem; align-content: start; justify-content: start }
.estimate form { gap: 0.75rem; max-width: none }
.estimate form > .row { min-height: 2rem }
.estimate textarea { min-height: 2.25rem }
.chance-entry { display: grid; gap: 0.5rem 1rem }
.reading { position: relative; padding-top: 1.5rem }
.reading output { position: absolute; top: 0; inset-inline: 0; font-weight: 600; text-align: center }

@media (width >= 56rem) {
  .estimate { grid-template-columns: 2fr 3fr }
  .chance-entry { grid-template-columns: 12rem 1fr }
}

/* A ruler runs from left to right in any language, as its marks are placed by `left`. */
.ruler {
  position: relative;
  height: 1rem;
  margin: 0 2.25rem 1.25rem;
  border-bottom: 1px solid var(--input);
}

.tick { position: absolute; bottom: -4px; height: 7px; border-left: 1px solid var(--input) }

.tick small {
  position: absolute;
  top: 8px;
  color: var(--muted-foreground);
  font-size: 0.7rem;
  white-space: nowrap;
  translate: -50%;
}

.reading .dot { bottom: 0; border-radius: 0; clip-path: polygon(0 0, 100% 0, 50% 100%) }

.dot {
  position: absolute;
  bottom: -0.4rem;
  width: 0.8rem;
  height: 0.8rem;
  border-radius: 50%;
  background: var(--primary-text);
  translate: -50%;
}

.part > section { display: grid; grid-template-columns: minmax(0, 1fr); gap: 1rem; margin-top: 1.25rem }
.members { display: flex; flex-wrap: wrap; align-items: center; gap: 0.25rem 0.6rem }
.member { display: inline-flex; align-items: center; gap: 0.4rem }
.last-round { color: var(--primary-text) }

.measure-name, .plan li { font-weight: 600; overflow-wrap: anywhere }
.effects { display: grid; gap: 0.25rem }
td:has(.effects) { flex-basis: 100% }  /* On a phone, where its row is a card. */
.select-all { gap: 0.75rem; margin-bottom: -1rem }
/* Where the rows are cards, that labeled box takes the place of the one in the table's header. */
@media (width <= 48rem) { .measures th.table-select { display: none } }
.chosen-failures > div { margin-inline-start: 1.5rem }
.ticked [aria-busy=true] { opacity: 0.5 }

.panel li, .coverage li { align-items: center; gap: 0.75rem }
/* An address is never cut short, since its end may be all that tells a stranger's from it. */
.panel .list li:has(small) { flex-wrap: wrap; justify-content: end; row-gap: 0.25rem }
.panel .list div:has(small) { flex: 1 1 11rem }
.panel .list small { white-space: normal; overflow-wrap: anywhere }
.coverage .badge { justify-content: center; min-width: 6.25rem }
.to-do { max-width: none }
.people { --column-width: 20rem; align-items: start }
