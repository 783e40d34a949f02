/* On a narrow screen the instruments go below the chart, and the toolbar stays at the bottom. */

@media screen and (width < 62rem) {
  .desk, .masthead { display: flex; flex-direction: column }
  .desk { padding-bottom: 5rem }
  .desk > main { display: contents }

  .masthead { position: static; z-index: auto; gap: 0.3rem; padding-block: 0.8rem; border: 0; text-align: center }
  .report { min-height: 3.5rem; padding: 0 }

  .toolbar {
    position: fixed;
    inset: auto 0 0;
    z-index: 5;
    justify-content: center;
    padding: 0.6rem;
    border-top: 1px solid var(--border);
    background: var(--background);
  }

  .easel { width: 100%; max-width: none }
  #spotlit { scroll-margin: 35dvh 0 45dvh }

  .inspector {
    position: fixed;
    inset: auto 0.5rem 4.5rem;
    z-index: 4;
    width: auto;
    max-width: 29rem;
    max-height: calc(100dvh - 5rem);
    margin: auto;
    overflow-y: auto;
    translate: none;
  }

  .toasts { --toasts-inset: auto 0.5rem 4.5rem auto }

  .instruments { position: static; grid-template-columns: repeat(auto-fit, minmax(17rem, 1fr)); gap: 1.5rem; max-height: none }
  .leaves { order: 1; margin-top: 0.5rem; padding-inline: 1rem }
}

/* On a phone one hemisphere is above the other, on a sheet that's 1130 by 2760. */
@media screen and (width < 40rem) {
  .plate { aspect-ratio: 1130 / 2760 }
  .sheet { scale: calc(2140 / 1130) }
  .when-wide { display: none }
  .when-tall { display: inline }
  .cartouche { transform: translate(565px, 170px) }
  .hemisphere.north { transform: translate(565px, 935px) }
  .hemisphere.south { transform: translate(565px, 2025px) }
  .magnitudes { transform: translate(565px, 2630px) }
  .sun { transform: translate(48px, 1358px) scale(0.9) }
  .moon { transform: translate(872px, 1368px) scale(0.9) }
  .side-right { transform: translateX(1130px) scaleX(-1) }
  .wind { transform: translate(30px, 2540px) rotate(-12deg) }
  .low-clouds { transform: translate(52px, 2596px) }
  .middle-clouds { transform: translate(565px, 2580px) scaleX(-1) }
  .padlock .reach { scale: min(1.8, var(--most-scale)) }

  .constellation { grid-template-columns: 5.5rem minmax(0, 1fr) }
  .constellation .likeness { grid-row: 1 / 3; min-height: 5.5rem }
  .constellation :is(textarea, footer) { grid-column: 1 / -1 }
  .inspector .likeness { grid-row: 1 / 3 }
  .inspector :is(.star-prompt, textarea) { grid-column: 1 / -1 }
  .inspector .star-hint { grid-area: 5 / 1 / auto / -1 }
}
