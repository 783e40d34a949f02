/* A printout is the plate on a sheet of its own, and then the index. */

@page { size: landscape; margin: 10mm }

.printout { display: none }

@media print {
  .desk { display: block; min-height: 0; background: none }
  .desk > main { padding: 0 }
  .masthead, .instruments, .leaves, .inspector, .toasts, .floating-panel, .easel button { display: none }
  .padlock, .pointer, .marked, .tried, .numbers.faint { visibility: hidden }
  .label .latin { translate: none }

  /* On long paper, it's the sheet's height that limits the plate. */
  .easel { max-width: calc((100vh - 8mm) * 2140 / 1340); margin-top: 7mm; box-shadow: none; break-inside: avoid }

  /* The whole plate is printed, however far it's zoomed in on the screen. */
  .easel :has(.plate) { transform: none !important; translate: none !important; scale: none !important }

  .printout {
    --wash: 58%;
    --underlay: #fff;

    display: block;
    break-before: page;
    color: var(--ink);
    font: 9pt / 1.3 var(--serif);
  }

  .printout header { margin-bottom: 3mm; text-align: center }
  .printout h2 { font-size: 19pt; font-variant: small-caps; letter-spacing: 0.08em }
  .printout h3 { font-size: 13pt; letter-spacing: 0.08em; text-transform: uppercase }
  .printout :is(ol, ul) { margin: 0; padding: 0; list-style: none }
  .printout li { margin: 0 }

  /* A chapter is laid out as a table, since a table's head is printed again on each of its sheets. */
  .chapter { display: table; width: 100%; margin-bottom: 2.5mm; table-layout: fixed; break-inside: avoid }
  .running-head { display: table-header-group; break-inside: avoid }
  .running-head h3 { padding-block: 1.5mm 0.5mm; border-top: 2.5pt double var(--red) }

  /* A list that's stretched to its row can't grow as it runs over sheets, and loses its last stars. */
  .contents { display: grid; grid-template-columns: 70mm 1fr; align-items: start; gap: 2mm 5mm }

  /* Keeping the first chapter whole could leave the heading alone on a sheet. */
  header + .chapter { break-inside: auto }

  .preface { display: grid; grid-template-columns: 30mm minmax(0, 1fr); align-content: start; gap: 1mm 2mm }
  .preface p { grid-column: 1 / -1; overflow-wrap: anywhere }
  .preface .portrait { width: 30mm; height: 30mm }
  .preface ul { align-self: center; font-size: 7.5pt; overflow-wrap: anywhere }
  .preface b { color: var(--red); font-weight: 400 }

  .chapter .legend { font-size: 10pt; font-style: italic; white-space: pre-line; overflow-wrap: anywhere }

  /* A long legend is set in columns, so that even one of short lines uses the sheet's width. */
  .chapter .legend.long { grid-column: 1 / -1; columns: 75mm; column-gap: 5mm }

  .chapter ol { columns: 28mm; column-gap: 2.5mm; column-rule: 0.4pt solid #b9ab8d; font-size: 7pt; line-height: 1.2 }
  .chapter ol li { display: grid; grid-template-columns: 3fr 3.6fr 5fr 5.6fr; text-align: end; white-space: nowrap }
  .chapter .key-star { color: var(--red); font-weight: 700 }

  .colophon { padding-top: 3mm; border-top: 2.5pt double var(--red); font-style: italic; text-align: center; break-before: avoid }
}
