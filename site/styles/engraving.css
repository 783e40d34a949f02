/* A hand-colored drawing. Whatever holds it sets --ink, and --night for the ground. */

.engraving { stroke: var(--ink); stroke-width: 1.2; stroke-linecap: round; stroke-linejoin: round }
.engraving .body { fill: color-mix(in oklab, var(--body-tint) var(--wash, 58%), var(--underlay, var(--night))) }
.engraving .accent { fill: color-mix(in oklab, var(--accent-tint) var(--wash, 58%), var(--underlay, var(--night))) }
.engraving .line { fill: none; stroke-width: 0.9 }

/* A line of hers may be the whole figure, and not a detail of one. */
:is([data-figure^="own-"], .slate) .engraving .line { stroke-width: 1.6 }

.engraving .ink { fill: var(--ink); stroke-width: 0.4 }
.engraving .hatching { fill: none; stroke-width: 0.5; opacity: 0.62 }

/* A second outline, a little down and to the right, thickens the line on the shadowed side. */
.engraving .swell { fill: none; translate: 0.7px 0.7px }
