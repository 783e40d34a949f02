# Reviews

## 2027-01-09, of 2a90495

I tried the built page in Chromium, by mouse and by emulated touch: choosing stars, double clicks,
Undo and Redo, a reload, two tabs, a link, a browser that can't save, odd text, the print styles,
and 28 figures at the highest density and limit. In 210 random steps on the page, and in 400 random
atlases with stars moved by hand, every star was inside its own territory's border. On the page, the
numbers ran from brightest to faintest, no figure was over the limit, and a chosen star moved
nothing else. I found no way to break a proved rule.

### Bugs, worst first

The first two use **the Well.** Its places are in thousandths of the board. It has one shape, the
square (50, 50), (950, 50), (950, 950), (50, 950), with a key point on each corner. Its middle is
blacked in by some zigzag lines of 200 points, where point i of line s, counting both from 0, is at
x = 350 if i is even and 650 if it's odd, and y = 350 + round(1.4 i) + s mod 20.

1. **Saving a heavily shaded figure can freeze the page for minutes.**
   - Input: in the opening atlas, put away all but the Duck, the Egg and the Ladle. Draw the Well
     with 48 lines, by mouse, and press Save.
   - Right: it's placed, or marked as having no place, in a second or so. It's within the limits of
     60 strokes and 200 points, and with 47 lines the save takes 0.3 s.
   - Seen: the page hung for 211 s. Choosing the same figure from the kit, in an empty sky, took
     356 s. Among all fourteen it takes under 3 s. It isn't just this drawing: of 108 uneven kites
     and boxes with 5 to 58 lines of shading, each chosen in an empty sky, 8 were still hanging when
     I stopped them at 15 s. Those had 32 to 51 lines.
2. **A search can run a border through a heavily shaded figure.**
   - Input: add the Well with 40 lines to the opening atlas, and press Search again. It showed after
     6 presses of 12. To see one such find, make a link with the opening sky, the Tree unmirrored
     on the star ids 1365, 1153, 815, 827, 1001 and 796, and the Well mirrored on 1123, 1172, 21
     and 1192.
   - Right: the whole drawing is in its own territory. README.md says that drawings keep inside
     their borders, and that a dense scribble is only shaded more coarsely.
   - Seen: the Tree's border cuts into the square's side in two places. Up to 4% of the outline was
     outside its territory. With 20 lines or fewer I never saw it.
3. **A double tap whose second tap strays zooms, and also moves the key point.**
   - Input: in the opening atlas, by touch on a screen 390 wide, pick the Duck and tap 24 Anatis.
     Tap 12 Anatis (213.4°, 8.4° N), and 150 ms later tap 22 pixels to its right. A mouse does the
     same in a window 1440 wide, with the second click 12 pixels left and 4 down.
   - Right: the chart takes this for a double click, and README.md says "A double click only
     zooms". So the page should still be waiting, as it is when the taps are 16 pixels apart.
   - Seen: the chart zoomed, the tail moved to 12 Anatis (bent 14.3%, from 12.2%) and the card
     closed. Undo takes the move back.
4. **A tap on a star that's close to a padlock can press the padlock.**
   - Input: in the opening atlas, by touch on a screen 390 wide with no zoom, pick the Whale and tap
     23 Balaenae. Tap exactly on 25 Balaenae (189.2°, 8.8° S), 3 pixels from the padlock's middle.
   - Right: README.md gives the tap to the star when that's nearer than the padlock's middle. So the
     page should say that it would bend the Whale 27.8%, as it does for a mouse.
   - Seen: the Whale was locked. It's rare: this was 1 of the 21 such stars near a padlock. Once in
     about 400 taps on key stars near padlocks, one that was 7 pixels off locked another figure.

### For the owner to decide

- **Undoing a new figure takes its legend, without asking.** Draw a figure, write its legend and
  press Undo. The legend goes too, and after any other change Redo can't bring it back. Deleting
  the figure would have asked, and README.md says that Undo doesn't cover the words below the chart.
- **A board that was left open overwrites another tab's redrawing.** Open one figure's board in two
  tabs, add a stroke in the second and save, and then press Save in the first without drawing. The
  stroke is gone, and nothing is said. Only the first tab's Undo could bring it back.
- **A Latin name can look just like one that's taken.** "Anatis" with a soft hyphen or a zero-width
  space in it, as pasted text may have, is accepted. Two stars would then print as "3 Anatis".

## 2027-01-09, of e5075c8

I tried the built page in Chromium, where the review above hadn't looked. I read PDFs in both
colorings, from a phone and from a zoomed chart. I tried the star index, the keyboard, an input
method, Back, a frozen tab, a pinch during the wait, blocked storage, and 13 links edited by hand.
With 17 kinds of plain drawing, such as spirals, combs and stick figures, I ran 820 searches and
over 200 redrawings. No search took 3 s, every star was inside its own border, and just one drawing
touched a border, along a third of a degree. In 684 more searches, no long names overlapped. I found
no way to break a proved rule within one tab. The first two bugs above are still there, as no code
has changed.

### Bugs, worst first

1. **A tab that's busy searching erases what another tab saves meanwhile.**
   - Input: have the Duck, the Egg and the Ladle in the opening sky, and the Well with 48 lines (see
     above) put away in the kit. Choose the Well, which freezes the tab. Open the page in a second
     tab, draw and save a Raven, write its legend and lock the Duck. Wait for the first tab.
   - Right: the Raven and the lock stay. README.md says that a saved figure "comes back exactly as
     it was", that her figures are kept between tabs, and that the page asks before a lock is lost.
   - Seen: after about 200 s, in both of two runs, the Raven and the lock vanished from the second
     tab, and nothing was said. Neither tab's Undo brings them back, nor does a reload.
   - It doesn't need the long freeze. Among all fourteen figures, choosing the Well takes 3 s, and a
     Raven that was saved half a second into that was lost both times. With only the kit's figures
     a search took about a second, and the Raven was kept in three tries of three.
2. **The chart writes the numbers of close stars over each other, so they read as other numbers.**
   - Input: in the opening atlas, zoom in on the Serpent's head, or print.
   - Right: the ticket's great star, 1 Anguis (347.9°, 50.7° S), is numbered 1, as in the index. The
     numbers are how a reader gets from the chart to the index.
   - Seen: it reads "41", since the number of 4 Anguis lies over its own. The only lone "1" there
     is that of 1 Ovi, the next star, so she could well choose that one for the head. On the Tree's
     root, "41" covers the "10" of 10 Arboris, so the gold star in the ring seems to be 41 Arboris.
     That's in the PDF too. Five pairs of the opening chart's 226 numbers overlap.
3. **The printout can name a seed that gives another sky.**
   - Input: in the opening atlas, type the seed "first light" with two spaces between its words.
   - Right: the seed that's printed scatters the sky that's printed.
   - Seen: the sky has 2,004 stars, and the colophon says "first light" with one space. That seed
     gives the opening sky, of 1,947.
4. **The browser's Print gives blank sheets while a dialog is open.**
   - Input: in the opening atlas, press Draw a figure, and print from the browser on A4. The
     question about opening a link has the same effect.
   - Right: the atlas, or else the dialog on one sheet.
   - Seen: nine sheets, with the board on the first, no plate, and blank sheets for the index.

### For the owner to decide

- **Opening a link deletes her own figures for good, and the question doesn't mention them.** It
  speaks of "your own atlas, with its names and legends". After Replace mine her drawings are gone
  from the kit, and there's no Undo. If she cancels to copy her own link first, as it advises, the
  friend's link is gone from the address bar and from Back.
- **Ctrl+Z can take back words when she means something else.** On the board, type both names, draw
  a stroke and press it twice: the stroke stays, and both names are erased. Or write a legend, enter
  a new seed and press it twice: the legend goes back to the kit's. Both are the browser's own Undo.
- **A slow double click moves the key point.** Pick the Duck, mark 24 Anatis, and click 12 Anatis
  twice, 420 ms apart, which many systems count as a double click. The tail moves, nothing zooms,
  and a new wait begins. README.md says "A double click only zooms", which holds at 320 ms.
