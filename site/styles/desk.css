/* The frame of the page: a dark desk, with the chart on it and the instruments to its left. */

.desk {
  --masthead: 4.25rem;

  display: grid;
  grid-template: "masthead masthead" auto "instruments main" 1fr / 19.5rem minmax(0, 1fr);
  min-height: 100dvh;
  background: var(--background);
}

.desk :is(h1, h2, h3, p) { margin: 0 }
.desk :is(h1, h2, h3) { font-family: var(--serif); font-weight: 500 }

.masthead {
  grid-area: masthead;
  position: sticky;
  top: 0;
  z-index: 5;
  display: grid;
  grid-template-columns: 18.25rem 1fr auto;
  align-items: center;
  min-height: var(--masthead);
  padding: 0 1.25rem;
  border-bottom: 1px solid var(--border);
  background: var(--background);
}

.masthead h1 { display: flex; align-items: center; gap: 0.5rem; color: var(--brass); font-size: 1.35rem }
.toolbar { display: flex; gap: 0.4rem }

.report { padding-inline: 0.25rem 1rem; line-height: 1.3 }
.report .tally { font: 1.05rem var(--serif) }
.report .advice { font-size: 0.82rem }
.report .advice:not(.warning) { color: var(--muted-foreground) }

.desk > main { grid-area: main; padding: 1.25rem 1.25rem 3rem 0.25rem }

/* The chart is as large as it can be with all of it in the window. */
.easel {
  position: relative;
  max-width: max(48rem, (100dvh - var(--masthead) - 2.5rem) * 2140 / 1340);
  margin-inline: auto;
  box-shadow: 0 0.5rem 2.5rem #0009;
}

/* The picked figure's card lies over the title, where it hides the fewest stars. */
.inspector {
  position: absolute;
  top: 0.4rem;
  left: 50%;
  width: 29rem;
  border-radius: var(--radius);
  box-shadow: 0 0.5rem 1.5rem #0008;
  translate: -50%;
}

/* A taller card would hide stars, so the hint goes under the portrait, and while the page waits for
   a star, the prompt takes the legend's place. */
.inspector .star-hint { grid-area: 4 / 1; align-self: center; color: var(--muted-foreground); font-size: 0.72rem; line-height: 1.25 }
.inspector .likeness { grid-row: 1 / 4; min-height: 5.5rem }
.inspector :is(.star-prompt, textarea) { grid-area: 3 / 2 }
.inspector footer { grid-area: 4 / 2 }
.star-prompt { display: grid; grid-template-columns: minmax(0, 1fr) auto; align-content: start; align-items: center; gap: 0 0.5rem; overflow-wrap: anywhere }
.star-prompt .request { color: var(--brass); font: 600 1rem / 1.15 var(--serif) }
.star-prompt .refusal { grid-column: 1 / -1; color: #ffd479; font-size: 0.8rem; line-height: 1.3 }
.star-prompt:has(.request) + textarea { display: none }
