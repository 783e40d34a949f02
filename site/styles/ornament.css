/* Where each piece of the plate goes, and how the frame is drawn. */

.plate { aspect-ratio: 2140 / 1340 }
.when-tall { display: none }
.hemisphere.north { transform: translate(565px, 735px) }
.hemisphere.south { transform: translate(1575px, 735px) }
.cartouche { transform: translate(1070px, 150px) }
.magnitudes { transform: translate(1070px, 1228px) }
.sun { transform: translate(58px, 56px) }
.moon { transform: translate(1842px, 62px) }
.side-right { transform: translateX(2140px) scaleX(-1) }
.high-clouds { transform: translate(56px, 196px) scaleY(-1) }
.wind { transform: translate(30px, 1140px) rotate(-12deg) }
.low-clouds { transform: translate(52px, 1176px) }
.middle-clouds { transform: translate(960px, 1160px) scaleX(-1) }

.ground { fill: var(--ground) }
.ruling { stroke: var(--ink); stroke-dasharray: 0.7 4.3; opacity: 0.2 }
.frame rect { fill: none }
.frame .margin { stroke: var(--paper); stroke-width: 88 }
.frame .gilding { stroke: var(--gilt); stroke-width: 20 }
.frame .beads { stroke: var(--red); stroke-width: 8; stroke-dasharray: 0.2 19.8; stroke-linecap: round }

.tablet { fill: var(--night); stroke: var(--ink); stroke-width: 1.6 }
.gilded { fill: var(--gilt); stroke: var(--ink); stroke-width: 1.6 }
.cartouche .title { font-variant: small-caps; letter-spacing: 0.04em }
.cartouche .subtitle { fill: var(--red); font-size: 22px; font-style: italic }
.magnitudes text { font-size: 18px }
.magnitudes .heading { fill: var(--red); font-size: 20px; letter-spacing: 5px; text-transform: uppercase }
