/* The side panel, with the sky's settings and the kit. */

.instruments {
  grid-area: instruments;
  position: sticky;
  top: var(--masthead);
  display: grid;
  align-content: start;
  gap: 1.1rem;
  max-height: calc(100dvh - var(--masthead));
  padding: 1rem 1.25rem;
  overflow-y: auto;
  scrollbar-width: thin;
}

.desk .instruments h2 {
  display: flex;
  align-items: baseline;
  justify-content: space-between;
  margin-bottom: 0.5rem;
  color: var(--brass);
  font-size: 1.15rem;
}

.instruments h2 small { color: var(--muted-foreground); font: 0.78rem var(--font-sans) }

.tiles { display: grid; grid-template-columns: repeat(5, minmax(0, 1fr)); gap: 0.25rem }

.tile {
  --ink: #8d97ad;
  --night: var(--card);
  --wash: 8%;
  --underlay: var(--night);

  position: relative;
  display: grid;
  gap: 0;
  padding: 0.25rem 0.15rem 0.1rem;
  border: 1px solid var(--border);
  border-radius: var(--radius);
  background: var(--night);
  color: var(--muted-foreground);
  font: 0.74rem var(--serif);
  text-align: center;
  cursor: pointer;
}

.tile[aria-pressed="true"] { --ink: #35271a; --night: #f0e2c0; --wash: 75%; color: var(--ink) }
.tile:hover { border-color: var(--brass) }
.tile .emblem { width: 100%; height: auto }
.tile .engraving { stroke-width: 2 }
.tile .hatching { opacity: 0.3 }


/* A figure of her own has its two buttons below it. */
.own-tile { display: grid; grid-template-columns: repeat(2, minmax(0, 1fr)); align-content: start }
.own-tile .tile { grid-column: 1 / -1 }
.own-tile span { overflow: hidden; text-overflow: ellipsis; white-space: nowrap }
.own-tile .tile .engraving .line { stroke-width: 3 }
.own-tile > .icon { width: 100%; min-width: 0; padding: 0; color: var(--muted-foreground) }

.tile .mark {
  position: absolute;
  top: -0.2rem;
  right: -0.2rem;
  width: 1.15rem;
  height: 1.15rem;
  padding: 0.18rem;
  border-radius: 50%;
  background: #9c3420;
  color: #fff;
}

.tile .mark.unplaced { background: #35271a; color: #ffd479 }
.tile:has(.unplaced) { --wash: 0%; --night: #b9b09c }

.kit .draw { width: 100%; margin-top: 0.5rem }

.settings { display: grid; gap: 0.55rem; font-size: 0.85rem }
.desk .settings h2 { margin-bottom: 0 }
.settings label { font-size: inherit; font-weight: 400 }
.hint { color: var(--muted-foreground); font-size: 0.78rem; line-height: 1.35 }

.seed { display: grid; grid-template-columns: auto 1fr auto; align-items: center; gap: 0.5rem }
.seed input { min-width: 0; font: italic 1rem var(--serif) }

.slider { grid-template-columns: auto 1fr; gap: 0.1rem }
.slider .reading { color: var(--brass); font-variant-numeric: tabular-nums; text-align: end }
.slider input { grid-column: 1 / -1; width: 100%; margin: 0 }
