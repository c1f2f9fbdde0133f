/* The lists under the chart. */

.agenda {
  display: grid;
  grid-template-columns: repeat(auto-fit, minmax(min(26rem, 100%), 1fr));
  align-items: start;
  gap: 2rem;
}

section > header {
  display: flex;
  flex-wrap: wrap;
  align-items: baseline;
  justify-content: space-between;
  gap: 0.25rem 1rem;
  margin-bottom: 0.6rem;

  h2 { font-size: 1.35rem; font-weight: 500 }
  p { color: var(--faded-ink) }
  p.urgent { color: var(--cinnabar); font-weight: 600 }
}

.name { color: var(--tint) }

.entries {
  display: grid;
  gap: 0.5rem;
  margin: 0;
  padding: 0;
  list-style: none;

  li {
    display: grid;
    grid-template-columns: auto minmax(0, 1fr) auto;
    align-items: start;
    gap: 0.5rem 0.75rem;
    margin: 0;
    padding: 0.7rem 0.85rem;
    border: 1px solid var(--ruling);
    border-radius: var(--radius);
    background: var(--leaf);
    overflow-wrap: anywhere;
    break-inside: avoid;
  }

  li.undecided { border-color: var(--cinnabar) }
  li.lit, li:focus { outline: 2px solid var(--gold); outline-offset: -1px }
  h3 { font-size: 1.12rem; font-weight: 600; line-height: 24px }
  h3 i { font-weight: 400 }
  .when, .grounds { color: var(--faded-ink) }
}

.medal {
  display: grid;
  flex: none;
  place-items: center;
  width: 24px;
  height: 24px;
  min-height: 0;
  padding: 0;
  border: 1.5px solid var(--gold-text);
  border-radius: 50%;
  background: var(--leaf);
  color: var(--gold-text);
  font: 700 12px/1 var(--font-sans);
  print-color-adjust: exact;

  .combined > & { background: radial-gradient(circle at 35% 30%, #fbe9a6, #d9a521); color: #3b2a00 }

  .undecided > & {
    border-color: var(--cinnabar);
    border-radius: 4px;
    background: var(--cinnabar);
    color: var(--leaf);
  }
}

.quill { color: var(--verdigris); font-size: 1.15rem; line-height: 24px }
.jobs:focus, .jobs .actions:focus { outline: none }
.jobs .actions { display: grid; gap: 0.35rem }
.jobs .begun { margin-top: 0.2rem; color: var(--verdigris); font-weight: 600 }
.jobs .displaced { color: var(--cinnabar) }
.jobs .status { margin-top: 0.2rem; white-space: normal }
.note { margin-top: 0.6rem; color: var(--faded-ink) }

[role="tabpanel"] { min-height: 24rem }
.pair-picker select { width: auto; max-width: 100% }
[role="tablist"] { flex-wrap: wrap; gap: 0 clamp(0.6rem, 2.5vw, 1.25rem) }
.scribes li { align-items: center }
.scribes .row { flex: none; margin-left: auto }
.leaf form > button { align-self: end }
.pair-picker i { align-self: center }

/* The Shelf's picker also asks for days, whose fields get a line of their own. */
section > .pair-picker {
  margin-bottom: 0.75rem;

  > label { flex: 0 1 auto; display: flex; flex-wrap: wrap; align-items: center; gap: 0.25rem 0.5rem }
  > .weekdays { flex: 0 0 100% }
  > .fields { flex: 0 0 100%; grid-template-columns: repeat(auto-fill, minmax(9.5rem, 1fr)) }
}

.leaf, .ledger {
  padding: 0.85rem;
  border: 1px solid var(--ruling);
  border-radius: var(--radius);
  background: var(--leaf);
}

.ledger {
  margin-inline: 0;
  padding-block: 0;

  td, tbody th { white-space: normal; overflow-wrap: anywhere }
}

@media (max-width: 34rem) {
  .entries li { grid-template-columns: auto minmax(0, 1fr) }
  .entries li > :is(button, .actions) { grid-column: 2; justify-self: start }
  .jobs .actions { display: flex; flex-wrap: wrap }
}
