/* The board on which she draws. Its foot stays in view, with any reason for refusing a save. */

.board {
  --above: max(1rem, (100dvh - 57rem) / 2);

  display: flex;
  flex-direction: column;
  gap: 0;
  width: fit-content;
  max-width: 100vw;
  max-height: calc(100dvh - var(--above));

  /* If it were centered, a new reason would move the square under her hand. */
  margin-block: var(--above) auto;
  padding: 0;
}

.board > * { margin: 0; padding: 0.6rem 1rem }
.board > :is(header, footer) { display: flex; flex-wrap: nowrap; align-items: center; justify-content: space-between; gap: 1rem }
.board > footer { border-top: 1px solid var(--border) }
.board h2 { min-width: 0; color: var(--brass); font-size: 1.3rem; overflow-wrap: anywhere }
.board .refusals { flex: 1; color: #ffd479; font-size: 0.85rem; line-height: 1.3; contain: inline-size }

.board-body {
  display: grid;
  grid-template-columns: clamp(20rem, 100dvh - 18rem, min(38rem, 100vw - 21rem)) 17rem;
  gap: 0.5rem 1.25rem;
  padding-top: 0.2rem;
  overflow-y: auto;
}

.workspace, .words { display: grid; grid-template-columns: minmax(0, 1fr); align-content: start; gap: 0.5rem }
.workspace .segmented { display: flex; width: 100% }
.workspace .segmented button { flex: auto; padding-inline: 0.3rem; white-space: nowrap }
.workspace .hint { display: flex; justify-content: space-between; gap: 1rem; min-height: 2lh }
.workspace .hint :last-child { white-space: nowrap }

.tints { display: grid; grid-template-columns: repeat(9, minmax(0, 1fr)); gap: 0.35rem }
.tints button { height: 1.9rem; min-height: 0; border-radius: var(--radius); cursor: pointer }
.tints [aria-pressed="true"] { box-shadow: inset 0 0 0 2px #fff, inset 0 0 0 4px var(--card) }

.slate { display: block; width: 100%; background: var(--night); cursor: crosshair; touch-action: none; user-select: none }
.slate * { pointer-events: none }
.slate .wet { fill: none; fill-opacity: 0.4; stroke: var(--ink); stroke-width: 3; stroke-linecap: round; stroke-linejoin: round }
.slate .outlines { fill: none; stroke: var(--ink); stroke-width: 2; stroke-dasharray: 6 8; opacity: 0.6 }
.slate .links { stroke-width: 3; stroke-dasharray: 12 8 }
.key-point circle { fill: var(--night); fill-opacity: 0.85; stroke: var(--red); stroke-width: 4 }
.key-point text { fill: var(--red); font: 700 32px var(--serif); text-anchor: middle }

.words h3 { margin-top: 0.4rem; color: var(--brass); font-size: 1.05rem }
.words ol { display: grid; gap: 0.25rem; margin: 0; padding: 0; list-style: none; outline: none }
.words li { display: grid; grid-template-columns: 1rem minmax(0, 1fr) auto; align-items: center; gap: 0.3rem; margin: 0 }

/* On a phone it fills the screen, with the words below the square. */
@media screen and (width < 42rem) {
  .board { --above: 0px; width: 100vw; height: 100dvh; margin: 0; border: 0; border-radius: 0 }
  .board-body { flex: 1; grid-template-columns: minmax(0, min(100%, max(20rem, 100dvh - 17rem))); align-content: start; justify-content: center }
}

/* On one that's held sideways, the square stays in view while all the rest scrolls beside it. */
@media screen and (height < 34rem) and (orientation: landscape) {
  .board { --above: 0px; width: 100vw; height: 100dvh; margin: 0; border: 0; border-radius: 0 }
  .board > :is(header, footer) { padding-block: 0.25rem }
  .board-body { flex: 1; grid-template-columns: calc(100dvh - 7rem) minmax(0, 1fr); padding-block: 0 }
  .workspace { display: contents }
  .workspace > *, .words { grid-column: 2 }
  .workspace > .slate { position: sticky; top: 0; grid-area: 1 / 1 / 5; align-self: start }
}
