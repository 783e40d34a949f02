# An Atlas of New Heavens

Scatter a sky from a seed, and this page finds ducks, eggs and ladles among its stars, and draws
them as an old celestial chart. It's written in Stet, whose pages are experimental, and it has been
tried only in Chromium.

    stet run --watch    # serves it at http://127.0.0.1:8080, and needs Node 22.15 or later
    stet test
    stet prove

## Using it

1. **Choose figures** from the kit of twenty. Type a seed or roll the dice, set the density, and
   tilt the milky band.
2. **Lock the happy finds** with the padlock beside each name, and **search again** for the rest.
   Click a territory to see its card and the numbers of all its stars, or to move just that figure.
3. **Tell the tale.** Below the chart, title the atlas, rename the figures and write their legends.
   The star index is there too, and a click on a star rings it on the chart.
4. **Print** the two hemispheres and the index, or **copy a link** that holds the whole atlas.

Your work is kept in the browser. Undo covers the sky, the figures and the locks, but not the words.

## The rules

The rules are in site/src/rules, which has no vars or views. A proof here is about calls that
return, and no claim covers what the page draws.

| Rule | What's proved | What's only tested |
|-|-|-|
| Every star belongs to exactly one territory. | The catalog has each of the sky's stars exactly once, with one territory. The stars that a figure stands on are in its own. The index has one chapter for each territory that has stars, with just those stars. | That a star's territory is the one whose border is drawn round it. |
| A territory's stars are numbered from brightest to faintest. | They're numbered 1, 2, 3 and so on, with no gap or repeat, and none is numbered ahead of a brighter one. | That the chart, the index and the printout show those numbers, and how ties are broken. |
| A figure is placed only if its fit passes the distortion limit. | No atlas holds a figure whose measured distortion is over its limit, even one from a link or a saved file. The atlas accepts every fit that passes, has proper stars and clashes with no other. | The measure itself, and that the search finds fits. It may miss one that exists. |
| Stars are never moved to improve a match. | Searching, choosing, putting away and locking leave the sky exactly as it was. A figure stands only on bright stars of that sky, and shares none with another figure. | That the density and the band change which stars are seen and never where they are, that each is drawn in its place, and that the drawings are bent onto them. |
| A lock holds. | No search moves a locked figure. After a change of sky or limit, every figure that still has its stars and passes the limit is where it was, and locked if it was. | That locks outlast a reload, and that the page says which ones a change has cost. |

It's also only tested that drawings and names keep clear of each other.

## What the brief left open

- **Distortion** is what's left after the sketch has been moved, turned, scaled and perhaps mirrored
  to suit its stars: how far the key points still are from them, as a share of how far the stars are
  from their own center. Both are root mean squares, measured on the chart, and it's rounded up.
- **A bright star** is one of the first four magnitudes. The band adds only faint ones, so tilting
  it never disturbs a figure. Stars of equal magnitude are numbered in the order they were scattered.
- **A territory** is all that's nearer to one figure than to the others in its hemisphere. None
  crosses the equator, and a hemisphere with no figures is a single uncharted territory.
- **The rules outrank a lock.** A stricter limit, a thinner sky or a new seed can unlock a figure,
  which is then searched for afresh. The page says so, and Undo brings it back.
- **A figure that can't be placed** stays chosen, is marked in the kit, and isn't printed.

## The code

| In site/src | |
|-|-|
| rules/ | The sky, the search, the atlas that accepts or refuses each find, the territories and the catalog |
| kit/ | The sketches. A new figure needs one, a row in figures.stet and a line in legends.stet |
| drawing/ | Path data for the engraving, the borders, the band and the names |
| chart/, panels/ | The views of the plate, and of everything round it |
| workshop, telling, spotlight, sharing | The page's state: the atlas, its words, what's picked, and links |

The page uses Stet's look, zoomable, data_table, undo, tabs, dialog, toasts, tooltips, shortcuts and
icons. The printed index isn't a data_table, since it has to flow down six columns beside each
figure, and has nothing to sort or page. extra/panes is left out because the side panel has one
natural width.
