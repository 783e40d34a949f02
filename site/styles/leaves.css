/* What lies below the chart: the constellations' cards and the star index. */

.leaves { margin-top: 1.5rem }
.constellations { display: grid; grid-template-columns: repeat(auto-fill, minmax(min(24rem, 100%), 1fr)); gap: 0.9rem }

.constellation {
  position: relative;
  display: grid;
  grid-template: auto auto 1fr auto / 8rem minmax(0, 1fr);
  gap: 0.3rem 0.9rem;
  padding: 0.75rem;
  border: 1px solid var(--border);
  border-radius: var(--radius);
  background: var(--card);
}

.likeness { position: relative; grid-row: 1 / -1; min-height: 8rem; border-radius: 3px; background: var(--night) }
.likeness svg { position: absolute; inset: 0.25rem; width: calc(100% - 0.5rem); height: calc(100% - 0.5rem) }
.likeness.unplaced { --wash: 0%; opacity: 0.55 }
.own-stars { fill: var(--gold); stroke: var(--ink); stroke-width: 0.9 }

/* The fields read as the card's own words, and are ruled to show that they can be written on. */
.constellation :is(input, textarea) {
  width: 100%;
  min-height: 0;
  padding: 0.1rem 0;
  border: 0;
  border-bottom: 1px dashed #4a587c;
  border-radius: 0;
  background: none;
  box-shadow: none;
}

.constellation .corner { position: absolute; top: 0.6rem; right: 0.6rem }
.constellation input { width: calc(100% - 2.25rem); height: auto; color: var(--brass); font: 1.25rem var(--serif) }
.constellation .facts { color: var(--muted-foreground); font-size: 0.78rem; line-height: 1.5; overflow-wrap: anywhere }
.constellation .distortion { display: flex; align-items: center; gap: 0.5rem }
.constellation meter { width: 4.5rem; height: 0.4rem }
.constellation footer { display: flex; flex-wrap: wrap; gap: 0.4rem; margin-top: 0.35rem }
.constellation .lock { min-width: 5.6rem }
.constellation .lock.locked { border-color: transparent; background: #9c3420; color: #fff }

/* A long legend scrolls, and the half line at its foot shows that there's more. */
.constellation textarea { align-self: start; max-height: 12.5lh; font: italic 1rem / 1.3 var(--serif); resize: none; scrollbar-width: thin }

.leaves [role="tab"] { font: 1.15rem var(--serif) }
.leaves [role="tabpanel"] { min-height: 70dvh; padding-top: 1rem }
.star-index :is(td, td button) { white-space: nowrap }
.star-index :is(td, th):first-child { text-align: start }

.frontispiece { display: flex; flex-wrap: wrap; align-items: end; gap: 0.75rem 1rem; margin-bottom: 1rem }
.frontispiece .title-field { flex: 1 1 16rem }
.frontispiece input { font: 1.1rem var(--serif) }
.frontispiece .depth { margin-bottom: 0.4rem; font-weight: 400 }
