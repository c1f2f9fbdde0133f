/* The views give every position in days and lanes, and this sheet turns those into lengths. */

#chart {
  container-type: inline-size;
  overflow-x: auto;
  border: 1px solid var(--ruling);
  border-radius: var(--radius);
  background: var(--leaf);
  box-shadow: 0 2px 10px #3a28101a;
}

.year {
  --day: max(var(--least), 100cqw / var(--across));
  --lane-height: 34px;
  --glide: 700ms cubic-bezier(0.5, 0, 0.2, 1);

  position: relative;
  width: calc(366 * var(--day));
  overflow: clip;
  font-size: 12.5px;
  line-height: 16px;
  user-select: none;
  print-color-adjust: exact;
}

.stretch {
  position: absolute;
  left: calc(var(--first) * var(--day));
  width: calc(var(--days) * var(--day));
}

/* The sheet's place is animated in days, so a change of scale doesn't set it sliding. */
@property --slide { syntax: "<number>"; inherits: false; initial-value: 0 }

.sliding {
  --slide: var(--pascha);

  /* A sticky name would take no account of a transform. */
  left: calc(var(--slide) * var(--day));
  transition: --slide var(--glide);
}

@media (prefers-reduced-motion: reduce) {
  .year { --glide: 0s }
}

/* A name stays in sight for as long as what it names does. */
.month b, .desk b, .season span { position: sticky; left: 0; display: block; width: fit-content }

/* The lines of Pascha and Today pass behind the names. */
.desk b, .season span, .stint span, .pascha span, .today span { z-index: 1 }

.desk b, .season span, .stint span {
  border-radius: 3px;
  background: var(--leaf);
  box-shadow: -2px 0 var(--leaf), 2px 0 var(--leaf);
}

/* The rulers */

.ruler { position: relative; color: var(--faded-ink) }
.months { height: 46px; border-bottom: 1px solid var(--lapis) }
.weeks { height: 22px; color: var(--cinnabar) }

.month {
  height: 100%;
  box-shadow: -1px 0 var(--ruling);

  b { padding: 5px 7px; color: var(--lapis); font: 600 15px var(--font-heading) }
}

.tick {
  bottom: 0;
  display: flex;
  justify-content: center;
  padding-bottom: 5px;
  background: linear-gradient(currentColor 0 0) bottom / 1px 5px no-repeat;
  font-size: 10.5px;
}

.zoom-year .tick { font-size: 9px }
.zoom-days .tick.sunday { color: var(--cinnabar); font-weight: 700 }

/* The sliding sheet */

.cycles { position: relative }
.overlay { position: absolute; top: 0; bottom: 0; pointer-events: none }
.overlay > * { top: 6px; bottom: 0 }

.vellum {
  border: 1px solid color-mix(in srgb, var(--cinnabar) 45%, transparent);
  border-radius: 8px 8px 0 0;
  background: linear-gradient(#d9a5210d, #d9862126);
  box-shadow: 0 0 10px #3a281033;
}

.wash {
  border-left: 1px solid color-mix(in srgb, var(--cinnabar) 18%, transparent);
  background: color-mix(in srgb, var(--cinnabar) 8%, transparent);
}

.pascha, .today {
  display: flex;
  align-items: start;
  justify-content: center;
  background: linear-gradient(var(--tint) 0 0) center / 1.5px 100% no-repeat;
  pointer-events: none;

  span {
    padding: 0 6px;
    border-radius: 0 0 4px 4px;
    background: var(--tint);
    color: var(--leaf);
    font-size: 10.5px;
    white-space: nowrap;
  }
}

.pascha { --tint: var(--cinnabar); font-weight: 700; letter-spacing: 0.1em }
.today { --tint: var(--faded-ink); top: 46px; bottom: 0; background-size: 1px 100% }

/* The seasons */

.cycle { position: relative }
.cycle.fixed { padding-top: 30px }

.lanes {
  position: relative;
  height: calc(max(var(--lanes), 2) * var(--lane-height) + 6px);
}

/* Each cycle's first lane is the one that's nearest to the other cycle. */
.fixed .lanes > .stretch { bottom: calc(var(--lane) * var(--lane-height) + 6px) }
.movable .lanes > .stretch { top: calc(var(--lane) * var(--lane-height) + 6px) }

.season, .vacated, .trail { height: 12px }

.season button {
  position: absolute;
  inset: 0;
  display: flex;
  align-items: start;
  justify-content: start;
  width: 100%;
  height: 100%;
  min-height: 0;
  padding: 0;
  border-radius: 3px;
  background: var(--tint);
  box-shadow: 0 0 0 0.5px var(--leaf);
  color: var(--tint);
  font: inherit;

  span { flex: none; white-space: nowrap }
  &:has(.flipped) { justify-content: end }
  &:hover span { text-decoration: underline }
}

.fixed .season span { margin-top: -16px }
.movable .season span { margin: 12px 8px 0 0; padding-top: 1px }

.vacated { border: 1px solid var(--tint); border-radius: 3px; background: var(--leaf) }

.trail {
  background: repeating-linear-gradient(90deg, var(--tint) 0 3px, transparent 0 6px) center / 100% 1.5px no-repeat;
}

/* Drawing a season */

.ground { top: 0; bottom: 0; display: grid; cursor: crosshair }
.cycle > :not(.ground) { pointer-events: none }
.season { pointer-events: auto }

.stroke {
  top: 0;
  bottom: 0;
  z-index: 2;
  outline: 1.5px dashed var(--tint);
  background: color-mix(in srgb, var(--tint) 22%, transparent);

  span { position: absolute; padding: 2px 6px; background: var(--tint); color: var(--leaf); white-space: nowrap }
}

/* A finger that drags scrolls the chart. */
@media (hover: none) and (pointer: coarse) {
  .hint { display: none }
}

/* The meetings */

.met { --tint: var(--gold) }

.seam {
  position: relative;
  height: calc(max(var(--lanes), 1) * 26px + 8px);
  background: linear-gradient(var(--gold) 0 0) center / 100% 1px no-repeat;
}

.meeting { top: calc(var(--lane) * 26px + 5px); z-index: 1; display: flex; justify-content: center }
.meeting.lit .medal { scale: 1.25 }
.shaft { top: 22px; bottom: 22px; background: color-mix(in srgb, var(--gold) 42%, transparent) }
.shaft.lit { background: var(--gold); box-shadow: 0 0 12px var(--gold) }

/* What follows from the sheet's place shows once the sheet has come to rest. */
.arriving { animation: arrive var(--glide) }

@keyframes arrive {
  0%, 60% { opacity: 0 }
}

/* The desks */

.chart { --hatching: repeating-linear-gradient(135deg, var(--ruling) 0 1.5px, transparent 0 5px) }
.copying { --tint: var(--verdigris) }
.desks { position: relative }
.rest { top: 0; bottom: 0; background: var(--hatching) }

.desk {
  position: relative;
  border-top: 1px solid var(--ruling);

  b { padding: 4px 8px 0; font: italic 14px/14px var(--font-heading) }
  .lanes { height: calc(max(var(--lanes), 1) * var(--lane-height) + 2px) }
  .lanes > .stretch { top: calc(var(--lane) * var(--lane-height) + 15px); height: 12px }
}

.stint {
  border-radius: 3px;
  background: var(--tint);
  color: var(--tint);

  span { position: absolute; bottom: 100%; white-space: nowrap }
  &.lit { box-shadow: 0 0 0 3px var(--gold) }
}

.thread::before {
  content: "";
  position: absolute;
  inset: -8px calc(var(--day) / 2) 5px 0;
  border: solid var(--tint);
  border-width: 0 1px 1px 0;
  border-bottom-right-radius: 6px;
}

.deadline::before {
  content: "";
  position: absolute;
  inset: 2px calc(50% - 4px);
  rotate: 45deg;
  background: var(--ink);
  box-shadow: 0 0 0 1px var(--leaf);
}

/* The legend */

.chart footer {
  display: flex;
  flex-wrap: wrap;
  align-items: center;
  gap: 0.5rem 1rem;
  margin-top: 0.5rem;
  color: var(--faded-ink);
  font-size: 0.82rem;
}

.legend {
  display: flex;
  flex-wrap: wrap;
  gap: 0.25rem 1rem;
  margin: 0 auto 0 0;
  padding: 0;
  list-style: none;
  print-color-adjust: exact;

  li { margin: 0 }

  li::before {
    content: "";
    display: inline-block;
    width: 0.7rem;
    height: 0.7rem;
    margin-right: 0.35rem;
    border-radius: 3px;
    background: var(--tint);
  }

  .ready::before { rotate: 45deg; scale: 0.75; border-radius: 0; background: var(--ink) }
  .resting::before { outline: 1px solid var(--ruling); background: var(--hatching) }
}
