/* The year that's shown, and the strip of those round it. */

.year-bar { display: flex; flex-wrap: wrap; align-items: center; gap: 0.5rem 1.25rem }

.year-picker {
  display: flex;
  align-items: center;

  input {
    width: 2.7em;
    height: auto;
    padding: 0;
    border-color: transparent;
    background: none;
    box-shadow: none;
    font: 500 2.75rem/1.15 var(--font-heading);
    text-align: center;
  }

  input:hover { border-color: var(--ruling) }
}

.pascha-date h2 { color: var(--cinnabar); font-size: 1.45rem; font-weight: 500 }
.pascha-date { flex: 0 1 15.5rem; font-size: 0.85rem }
.pascha-date p { color: var(--faded-ink) }

.year-strip {
  display: flex;
  flex: 1 1 46rem;
  min-width: 0;
  overflow-x: auto;
  color: var(--faded-ink);
  font-size: 11.5px;

  p { display: grid; flex: none; grid-template-rows: 26px 34px auto; padding: 2px 8px 0 0; text-align: right }

  button {
    display: grid;
    flex: 1 0 34px;
    grid-template-rows: 40px 18px 14px;
    justify-content: center;
    justify-items: center;
    gap: 0;
    height: auto;
    padding: 5px 0;
    border-radius: var(--radius);
    outline-offset: -2px;
    font: inherit;
  }

  button:hover { background: color-mix(in srgb, var(--leaf) 60%, transparent) }

  button[aria-pressed="true"] {
    background: var(--leaf);
    box-shadow: inset 0 0 0 1px var(--gold);
    color: var(--ink);
    font-weight: 700;
  }
}

/* Pascha is a red egg on a thread, a pixel higher for each day that it's later. */
.lateness { position: relative; height: 100%; width: 1px; background: var(--ruling) }

.lateness::after {
  content: "";
  position: absolute;
  bottom: calc(var(--lateness) * 1px - 1px);
  left: -3.5px;
  width: 8px;
  height: 10px;
  border-radius: 50% / 60% 60% 40% 40%;
  background: var(--cinnabar);
}

.counts { display: flex; gap: 2px }
.counts b { min-width: 13px; border-radius: 3px; background: color-mix(in srgb, var(--tint) 14%, transparent); color: var(--tint); font-size: 10px; line-height: 14px; text-align: center }
