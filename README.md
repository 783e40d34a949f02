# An Atlas of New Heavens

This page is for a storyteller who wants constellations to suit her own tale. It scatters a sky
from a seed, finds ducks, eggs and ladles among the stars, and draws them as an old celestial chart
that you can print, with an index of its stars.

## Running it

You need Stet, and Node 22.15 or later. Run this in the project's folder, and open
http://127.0.0.1:8080. Stet's pages are experimental, and this one has been tried only in Chromium.

    stet run --watch

## Making an atlas

1. **Choose figures** from the kit of twenty, or press Draw a figure to make your own. Type a seed
   or roll the dice, set the density of the stars, and tilt the milky band.
2. **Lock the finds that you like** with the padlock beside each name, and press Search again for
   the rest. Click a territory to open its card, where Look elsewhere moves just that figure.
3. **Adjust a figure** while its card is open. Click one of its ringed stars, and then the bright
   star that you'd rather have.
4. **Tell the tale** below the chart, where you can title the atlas, rename the figures and write
   their legends. The star index is there too, and a click on a star rings it on the chart.
5. **Press Print** for the two hemispheres and the index, or Copy link to send the whole atlas to a
   friend. Your work is also kept in the browser.

### An example

On your first visit, the sky of the seed "first light" has fourteen figures in it.

1. Press the padlock beside The Duck. The top of the page now reads "14 figures among 1,947 stars,
   1 locked".
2. Press Search again. The other figures move, and the Duck stays where it is.
3. Below the chart, type "Duck Soup" as the title, and replace the Duck's legend with "She sneezed,
   and there were stars."
4. Press Print. The first sheet is the chart, titled Duck Soup. The index follows, and begins with
   the Duck, its legend and its stars.

## The rules

### Stars and territories

- Stars are never moved to improve a match.
- A bright star is one of the first four magnitudes. The band adds only faint ones, so tilting it
  never disturbs a figure.
- Every star belongs to exactly one territory, which is all that's nearer to one figure than to the
  others in its hemisphere. None crosses the equator, and a hemisphere with no figures is a single
  uncharted territory.
- A territory's stars are numbered from brightest to faintest. Ties go in the order that the stars
  were scattered.

### Searching and locking

- A figure stands on one bright star for each of its key points, all in one hemisphere, and shares
  none with another figure. It's placed only if its fit passes the distortion limit.
- Distortion is measured on the chart, once the sketch has been moved, turned, scaled and perhaps
  mirrored to suit its stars. It's how far the key points still are from the stars, as a share of
  how far the stars are from their own center. Both are root mean squares, and it's rounded up.
- A figure that can't be placed stays chosen, is marked in the kit, and isn't printed. Saving or
  choosing a figure places or marks it within five seconds.
- A search never moves a locked figure, and never takes any figure out of the sky. Each that had a
  place gets a new one or keeps its old one, with the other drawings clear of it.
- A figure that has to stay doesn't stop the others from moving. In a tight sky they trade places a
  few at a time, so a search may move few of them, or none.
- The rules outrank a lock. A stricter limit, a thinner sky or a new seed can unlock a figure, which
  is then searched for afresh.

### Questions and Undo

- The page asks before a setting, a redrawing or putting a figure away would cost locks, and names
  just those figures, by your names for them. It always asks before a deletion. Unlock, Undo and
  Redo don't ask.
- Nothing is changed or saved until you agree, and Cancel or Escape leaves everything as it was.
  The question is dropped if another tab or a link changes the atlas. No message follows, unless
  that happened during the search, before you could see the question.
- Undo covers the sky, the figures, their stars, the locks and whatever is saved from the board, but
  not the words that are written below the chart. A change that you agree to, a chosen star, a save
  from the board and a deletion are each one step. A change that alters nothing is no step.
- Undo ends at a reload, at another tab's change to the atlas, or after 100 steps.

### Choosing a star

- A click on a key star of the picked figure marks it, and the card names its part and waits. The
  key point moves to the next star that you click. No other key point or figure moves, and the
  figure faces as it did. One of your own keeps its drawing on the board.
- Either click means the nearest bright star within 20 pixels, at any zoom. A click on a padlock is
  the padlock's, unless the star is nearer than the padlock's middle.
- A star is refused if the figure is locked, or if the star is in the other hemisphere or already
  bears a key point. It's also refused if the figure would be bent past the limit or have no room.
  The page says why, and goes on waiting.
- A figure has room if it's inside the rim, surrounds no other, and leaves space for a border that
  crosses neither drawing. So a stroke that reaches deep between a kit figure's legs has no room.
- You can pan and zoom during the wait. A double click only zooms, so a star is taken about a third
  of a second after it's clicked. Meanwhile the card hides its legend, and the chart hides the
  numbers of stars that are too faint to choose.
- Escape, Cancel or a second click on the marked star ends the wait, and leaves the figure picked.
  The wait also ends when the card closes or shows another figure, and when the atlas changes in any
  tab, but not when its words do. It's never saved, printed or undone.
- A chosen star isn't a lock, so a search may move the whole figure. It places the others clear of
  the drawing as you've bent it.

### Figures of your own

- The board takes lines and closed shapes from a mouse or a finger, and a tap makes a dot. A shape
  has one of the kit's tints, which Recolor changes, and Rub out takes a stroke away. Tap to mark a
  key point, drag it to move it, and name or remove it in the list.
- Closing the board or the page on unsaved work asks first. The pencil below a figure's tile reopens
  it, and the bin deletes it.
- To be saved, a figure needs a stroke, a name, a Latin name, and four to eight key points that are
  at least a twentieth of the board's width apart. Otherwise the board says why, and keeps your work.
- No other stars may go by its Latin name, in any letter case. That rules out the kit's ("Anatis",
  though "Anas" is free), an uncharted hemisphere's, and your other figures', chosen or not. Letters
  of other alphabets that merely look alike are allowed.
- An atlas holds eight of them, a figure 60 strokes, and a stroke 200 points. The page says when one
  of these limits is reached. A stroke takes a point only where it bends, so a circle that fills the
  board needs about 40.
- In the sky it's a figure like any other, listed after the kit's twenty. Its size and place on the
  board don't matter, and its key stars are joined in the order that you marked them. A scribble
  whose strokes would cross it over a hundred times is shaded more coarsely, and may be found at a
  smaller size.
- Drawing, redrawing or deleting a figure moves no star and no other figure. New words or tints
  change no place, lock, border or number.
- After any other redrawing, a figure keeps its stars and its lock if it has room and has as many
  key points, which pass the limit on those stars in order, facing either way. Otherwise it's
  searched for afresh. One that was put away stays so.
- Deleting a figure takes its words too. Undo brings them back, with its place and its lock.

### Words

- A legend holds 2,000 letters, a title 44 and a seed 40. A name, a Latin name and a key point's
  words each hold 28. A field takes as much as fits of what's typed or pasted, and if that isn't
  all, the page says so and gives the limit. Words that are already there are never cut.
- Characters that print nothing, such as a soft hyphen, don't count when Latin names are compared,
  or when a name, a title, a seed or a key point's words are judged blank.
- On the chart, a long name breaks at a space onto two lines. It's set smaller only if a line is
  still wider than about a fifth of a hemisphere, or its figure is hemmed in. A single long word can
  only shrink.

### The chart and the printout

- The chart numbers every key star and every star of the first three magnitudes. On the screen it
  also numbers the rest of a picked territory. The index has every star's number.
- No two numbers overlap or run together, at any zoom or in print. A number stands at its star's
  upper right, or on another side if that one is taken or is nearer to another numbered star. Where
  no side has room, the fainter star's number is left out. A key star's never is, so a brighter
  star's may give way to it.
- Tab brings each padlock into view at any zoom, and closes a card that would hide it.
- The printout has every word of each placed figure's legend, and every star that you asked for just
  once. Each sheet of the index names every territory whose stars are on it. A long legend follows
  its stars, across the sheet.

### Saving, tabs and links

- An atlas comes back exactly as it was after a reload, in another tab and from a link. That
  includes the stars that you chose, and your own figures, chosen or not. With eight figures at
  every limit, a link is over a megabyte long.
- A saved atlas keeps its borders and its stars' numbers, since it may have been printed. So it may
  have a drawing that bows over its border, and a link that was edited by hand may have drawings
  that overlap.
- A link asks before it replaces your work. It names each of your figures that would be lost for
  good, which is any that it doesn't hold with the strokes, tints, key points and words that you
  last saved from the board.
- A link with a figure that the board would refuse is called damaged. But an older atlas or link
  still opens if a name's only fault is characters that print nothing, and the board asks for
  another name when that figure is next saved.
- A search in one tab never erases what you save in another. The busy tab drops its own change, and
  says so until you dismiss the notice. A drawing whose save was dropped stays on the board, which
  says so, to be saved again.
- Words that are written in two tabs are all kept, and the later ones win only in the same field.
  If another tab deletes the figure that's on the board, a save puts it back.

## Known limits

- A border can cut a heavily shaded figure.
- A seed with two spaces in a row is printed with one, which names another sky.
- The browser's Print gives blank sheets while a dialog is open.
- A double click whose second click strays can zoom and also move a key point.
- A finger's tap on a star very near a padlock can press the padlock.
- A name can cover a star's number. So can the caption of a star that's ringed from the index.
- A large drawing whose key points are huddled together may find no place. Spreading them helps.
- Two tabs' saves within a few hundredths of a second can clash, and nothing is said. The later one
  wins, and on a slow machine they can be further apart.

## What's proved and what's only tested

These are proved for every input. A rule that isn't named here is left to the tests.

- **Territories.** Each star is in exactly one territory of its own hemisphere, which is uncharted
  only if that has no figure. A figure's key stars are in its own. The index has a chapter for each
  territory that has stars, with just those, and their numbers run 1, 2, 3 from the brightest. That
  the territory is the nearest figure's is only tested, and so is how ties are broken.
- **Stars.** Only opening an atlas or changing a setting makes a new sky, and searching, choosing
  and locking leave it exactly as it was. The density and the band change which stars are seen, and
  never where they are or how bright.
- **Fits.** In any atlas, even one from a link, each figure's present drawing passes the limit on
  bright stars of its own, in one hemisphere. Any such fit of a chosen figure with no place is
  accepted. The measure is only tested, and the search may miss a fit that exists.
- **Searches.** A search moves no locked figure, takes none out of the sky, and leaves the same ones
  chosen. That it moves any at all, and keeps the drawings apart, is only tested.
- **Settings.** After a change of sky or limit, a figure that still has its stars and passes the
  limit keeps its place and its lock, and every other chosen one is searched for. Turning the band,
  adding stars and easing the limit cost no place and no lock.
- **Locks.** Locking, choosing or putting away one figure leaves the others alone. A setting, a
  click in the kit or a redrawing that would cost locks waits, unsaved, with a list of just those.
  Only the question can agree, and that makes that very change to that very atlas. What the question
  shows, which of its buttons agrees, and when it's dropped are only tested.
- **Choosing a star.** It moves that one key point and nothing else. It's refused just when the
  rules say, and then nothing changes. Judging room, and which stars you clicked, are only tested.
- **The board.** Every atlas keeps the board's limits, and a save is refused just when it breaks one
  of the rules for being saved. Which names are blank, alike or reserved is only tested.
- **Redrawing.** Saving or deleting touches no other figure, and a deletion always waits. A redrawn
  figure stays put if it passes the limit facing as it did and is judged to have room, and its lock
  survives only on the same stars. That new words or tints move nothing is only tested.
- **Words.** Adding or deleting a figure leaves the title and the other legends alone. Their names
  stay too unless they're judged to have been renamed, which is only tested. Whatever a link holds,
  a title has 1 to 44 letters and a name 1 to 28, and one that fits and isn't blank is given whole.
  The page reckons rightly how much a field can take, but that the browser agrees is only tested.
- **Numbers on the chart.** The boxes that are set aside for them never overlap, and each key star
  that's handed to the numbering gets one. That a number fits its box is only tested, in one font.
- **Saving.** An atlas's record and its link read back as they were written, and give the same
  atlas. A search, a lock, a choice, a setting, Undo or Redo calls for a save if it changes the
  atlas, and a search that's judged to have moved nothing gives back the very same atlas. That a
  save writes the record or your words, and that older saves still open, is only tested.
- **Tabs and links.** Nothing is written except after the wait for the other tabs, or as the page is
  left. A link's list of lost drawings has just those that it's judged not to hold. That judging,
  that the wait is long enough, and that a late change is dropped are only tested.

The proofs stop short in these ways.

- No claim covers what the page draws or prints, or which figure a button acts on. The claims follow
  an action until it calls for a save, and rest on Stet's experimental model of a page.
- They don't rule out a panic or a long wait. They assume that measuring a fit, judging room,
  comparing names, finding room for a key star's number and scattering a sky finish.
- It's only tested that the page uses the rules that keep a redrawn figure in place, search after a
  change of setting, and make words follow their figure.
- Undo, Redo and another tab's change bring a whole atlas, which keeps the rules. That it's the
  right one is only tested.
- A link gives the same sky in another browser only if Stet's trigonometry gives the same bits
  there, as it's meant to.
- The five seconds are only timed, in Chromium, on two dozen or so shaded drawings. The ranges of
  the settings are checked at run time.

## The code

The scripts in test/ use the built page, in the `chromium` that's on the PATH.

    stet test --scripts
    stet prove

| In site/src | What it holds |
|-|-|
| rules/ | The sky, the search, the judging of room, the atlas and its territories |
| kit/ | The twenty sketches, and the folio of a storyteller's own drawings |
| drawing/ | The paths of the engraving, and where the names and numbers go |
| chart/, panels/ | The views of the plate, and of everything round it |
| workshop, telling | The atlas and its words, with any change that's waiting to be saved |
| keeping | The wait for the other tabs, before a change is written |
| drafting, spotlight, marking, sharing | The board, what's picked, the marked star, and links |
| typing | The two views for a field that has a limit |

The files in rules/ have no vars or views, and hold most of the claims. The page's actions have
theirs in workshop.stet, and those at the top of app.stet cover every handler. A new sketch needs
three entries in kit/figures.stet and a line in kit/legends.stet.

The page uses Stet's look, zoomable, data_table, undo, tabs, dialog, toasts, tooltips, shortcuts and
icons. The printed index isn't a data_table, since it has to flow down six columns beside each
figure, and has nothing to sort or page. extra/panes is left out because the side panel has one
natural width. extra/gestures tells a double click on the chart, but the board does without it, since
it holds back the start of a stroke in case that's a tap. The prompt for a star is on the card and
isn't a toast, since it has to last just as long as the wait.
