/* The engraved sheet. Lengths are in the chart's own units. */

.plate {
  display: block;
  width: 100%;
  font-family: var(--serif);
  fill: var(--ink);
  stroke-linejoin: round;
  text-anchor: middle;
  text-rendering: geometricPrecision;
  user-select: none;
}

.night { fill: var(--night) }
.unseen { fill: none }
.rule { fill: none; stroke: var(--ink); stroke-width: 1.1 }
.rule.heavy { stroke-width: 3 }

.graticule :is(circle, path) { fill: none; stroke: var(--ink); stroke-width: 0.6; opacity: 0.3 }
.graticule text { font-size: 11px; font-style: italic; text-anchor: start; opacity: 0.6 }

.rim .gilt { fill: none; stroke: var(--gilt); stroke-width: 35 }
.rim .checkers { fill: none; stroke: var(--red); stroke-width: 8; stroke-dasharray: 5 5 }
.rim .ticks { stroke: var(--ink); stroke-width: 0.8 }
.rim text { font-size: 17px }
.rim .hemisphere-name { font-size: 28px; letter-spacing: 6px; text-transform: uppercase }

.cloud { fill: var(--cloud); opacity: 0.14 }
.stipple { stroke: var(--cloud); stroke-width: 1.2; stroke-linecap: round; opacity: 0.7 }

.stars:is(.class-1, .class-2, .class-3) { fill: var(--gold); stroke: var(--ink); stroke-width: 0.9 }

.links { fill: none; stroke: var(--red); stroke-width: 1.1; stroke-dasharray: 5 3; opacity: 0.8 }
.halos { fill: var(--night); fill-opacity: 0.85; stroke: var(--red); stroke-width: 1.2 }

.wash { fill: currentColor; fill-opacity: 0.055; stroke: currentColor; stroke-width: 15; stroke-opacity: 0.3 }
.frontiers { fill: none; stroke: var(--ink); stroke-width: 1.7; stroke-dasharray: 0.2 4.8; stroke-linecap: round }

/* Lettering is edged with the ground's color, so that it can be read over anything. */
:is(.numbers, .label) text { stroke: var(--night); stroke-opacity: 0.8; paint-order: stroke }
.numbers text { fill: var(--red); stroke-width: 2 }
.label text { stroke-width: 4.5 }
.label .name { font-weight: 600; letter-spacing: 0.08em; text-transform: uppercase }
.label .latin { translate: -14px; fill: var(--red); font-style: italic }
.uncharted { font-size: 40px; font-style: italic; letter-spacing: 4px; opacity: 0.6 }

.padlock { cursor: pointer; outline: none; color: var(--ink); opacity: 0.72 }
.padlock .reach { fill: transparent; scale: min(1, var(--most-scale)) }
.padlock .seal { fill: var(--night); stroke: currentColor; stroke-width: 1 }
.padlock .shackle { fill: none; stroke: currentColor; stroke-width: 1.8; stroke-linecap: round }
.padlock rect { fill: currentColor }
.padlock:is(:hover, :focus-visible, [aria-pressed="true"]) { opacity: 1 }
.padlock:is(:hover, :focus-visible) .reach { fill: var(--gold); fill-opacity: 0.4 }
.padlock:focus-visible .reach { stroke: var(--ink); stroke-width: 2 }
.padlock[aria-pressed="true"] { color: var(--night) }
.padlock[aria-pressed="true"] .seal { fill: var(--red); stroke: var(--gold); stroke-width: 2.5 }

/* A click anywhere in a territory picks it, whatever is drawn there. */
.hemisphere { pointer-events: none }
.territory, .padlock { pointer-events: auto; cursor: pointer }
.pointer circle { fill: none; stroke: var(--red); stroke-width: 4 }
.pointer text { fill: var(--red); font-size: 30px; font-weight: 600; stroke: var(--night); stroke-width: 9; paint-order: stroke }
.plate.waiting, .plate.waiting .territory { cursor: crosshair }
.marked { fill: var(--night); fill-opacity: 0.7; stroke: var(--red); stroke-width: 4 }
.tried { fill: none; stroke: var(--red); stroke-width: 2.5; stroke-dasharray: 4 4 }
#spotlit { scroll-margin: 100dvh 0 2rem }

/* The chart jumps to a padlock that has the focus, so that the page can scroll to where it ends up. */
.easel :has(.padlock:focus-visible) { transition: none !important }

/* That keeps it clear of the masthead, and of the toolbar on a narrow screen. */
.padlock { scroll-margin-block: 5rem }
.easel { scroll-margin-top: 5rem }

@media screen {
  .plate:not(.waiting) .territory:not(.spotlit):hover .wash { fill-opacity: 0.16 }
  .territory.spotlit .wash { fill-opacity: 0.22; stroke: var(--red); stroke-width: 9; stroke-opacity: 0.85 }
}

/* A new find shows its stars first, and then its drawing is inked in round them. */
@media screen and (prefers-reduced-motion: no-preference) {
  .plate .figure > path { animation: appear 0.25s calc(var(--turn) * 12ms) backwards }
  .plate .figure .engraving { animation: appear 0.55s calc(0.3s + var(--turn) * 20ms) ease-out backwards }
  .pointer .ripple { animation: ripple 1.3s ease-out 4 }
}

@keyframes appear { from { opacity: 0 } }
@keyframes ripple { to { scale: 6; opacity: 0; stroke-width: 0.5 } }
