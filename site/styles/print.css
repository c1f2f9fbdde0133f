/* A sheet for the scriptorium's wall: the chart, and the list that's open under it. */

@page { size: landscape; margin: 10mm }

@media print {
  :root:root { --parchment: white; --leaf: white }
  main :is(.toolbar, .year-strip, .hint, .segmented, .pair-picker, .sample-note, [role="tablist"]) { display: none }
  :is(.year-bar, .entries) button { display: none }

  /* Paper can't scroll, so the whole year is fitted to it. */
  #chart { zoom: 0.85; box-shadow: none }
  #chart .year { --day: calc(100cqw / 366) }
  .chart { break-inside: avoid }
  main { padding-bottom: 0 }
  section > header { break-after: avoid }

  /* A list's columns take the room that their words need. Only a word too wide for any is broken. */
  .ledger {
    table { table-layout: auto; min-width: 0 }
    :is(th, td) { width: auto; max-width: 14rem; padding-inline: 0.3rem; overflow-wrap: break-word }
    .numeric { text-align: start }
    :is(thead th:last-child, .table-actions) { display: none }
  }
}
