# An Atlas of New Heavens

Scatter a sky from a seed, and this page finds ducks, eggs and ladles among its stars, and draws
them as an old celestial chart. It's written in Stet, whose pages are experimental, and it has been
tried only in Chromium.

    stet run --watch    # serves it at http://127.0.0.1:8080, and needs Node 22.15 or later
    stet test --scripts # the scripts use the built page, in the chromium that's on the PATH
    stet prove

## Nothing is lost by accident

- **The page asks before a lock is lost.** If a seed, a density, a limit or putting a figure away
  would cost locks, it names just those figures, by your names for them, and nothing is changed or
  saved until you agree. That's then one step of Undo. Cancel or Escape leaves everything as it was,
  and the question is dropped if another tab or a link changes the atlas. No message follows it,
  unless that happened during the search, before you could see it. Unlock, Undo and Redo don't ask.
  Undo ends at a reload, at another tab's change to the atlas, or after 100 steps.
- **A link asks before it replaces your work,** and names each figure of your own, chosen or not,
  that would be lost for good. That's any that it doesn't hold just as you last saved it from the
  board, with the same strokes, tints, key points and words.
- **A search in one tab never erases what you save in another.** If another tab changed the atlas
  while this one was busy, this one drops its own change, and says so until you dismiss that. A
  drawing whose save was dropped stays on the board, which says so, to be saved again. Words that
  are written in both tabs are kept, and the later ones win only in the same field. A browser has no
  lock on its storage, so two saves can be too close to tell apart, and then the later one wins.
- **A search never takes a figure out of the sky.** After Search again or Look elsewhere, each
  figure that had a place has a new one, or else its old one, with the other drawings clear of it.
  One that has to stay doesn't stop the others from moving. In a tight sky they trade places a few
  at a time, so some presses move few of them, or none.
- **A legend holds 2,000 letters,** a title 44, a seed 40 and a name 28. A field takes as much as
  fits of what's typed or pasted, and if that isn't all, the page says so and gives the limit. Words
  that are already in the field are never cut to make room.
- **The printout is whole.** It has every word of each placed figure's legend, and every star that
  you asked for just once. Each sheet of the index names every territory whose stars are on it.
  A long legend follows its stars, across the width of the sheet.
- **Saved atlases keep their borders** and their stars' numbers, since they may have been printed.
  So a drawing that bows over its border in a saved atlas is allowed, and so are drawings that
  overlap in a link that was edited by hand.

## Using it

1. **Choose figures** from the kit of twenty, or draw your own. Type a seed or roll the dice, set
   the density, and tilt the milky band.
2. **Lock the happy finds** with the padlock beside each name, and **search again** for the rest.
   Click a territory to see its card and the numbers of its fainter stars, to move just that
   figure, or to choose the star for one of its key points.
   Tab brings each padlock into view at any zoom, and closes a card that would hide it.
3. **Tell the tale.** Below the chart, title the atlas, rename the figures and write their legends.
   The star index is there too, and a click on a star rings it on the chart.
4. **Print** the two hemispheres and the index, or **copy a link** that holds the whole atlas.

Your work is kept in the browser. Undo covers the sky, the figures, their stars, the locks and
whatever is saved from the board, but not the words that are written below the chart.

## Numbers on the chart

The chart numbers every key star and every star of the first three magnitudes, and on the screen,
the rest of a picked territory too. **No two numbers overlap or run together,** at any zoom or in
print. A number stands at its star's upper right, or on another side if that one is taken or is
nearer to another numbered star. Where no side has room, the fainter star's number is left out. A
key star's never is, so a brighter star's may give way to it. The index has every star's number. A
figure's name, or the caption of a star that's ringed from the index, can still cover a number.

## Choosing a star

Pick a figure, and click or tap one of its ringed stars. The page marks it, names the part on the
card, and waits. Click the bright star that you'd rather have, and that key point moves there, as
one step of Undo. The figure faces as it did. One of your own keeps its drawing on the board.

- **A click means** the nearest bright star within 20 pixels on the screen, at any zoom. That goes
  for the click that marks a key star too. A click on a padlock is the padlock's, unless the star is
  nearer to it than the padlock's middle is.
- **The other rules still hold,** so the page says why, and goes on waiting, if the figure is
  locked, or the star is in the other hemisphere or already bears a key point, or the figure would
  be bent past the limit, cross the rim or not be "off the others", as that's meant below.
- **You can pan and zoom** while it waits. A double click only zooms, so a star is taken about a
  third of a second after it's clicked. During the wait the card puts its legend aside, and the
  chart leaves out the numbers of stars that are too faint to choose.
- **The wait ends** on Escape, Cancel or a second click on the marked star, which leave the figure
  picked. It also ends when the card closes or shows another figure, and at any change to the atlas,
  even another tab's. Writing its words doesn't end it. It's never saved, printed or undone.
- **A chosen star isn't a lock.** A search may move the whole figure, until you lock it. It places
  the others clear of the drawing as you've bent it.

These always hold:

- Choosing a star moves no star, no other figure and none of this figure's other key points.
- The star that you chose comes back after a reload, in another tab and from a link.

## Figures of your own

**Draw a figure,** in the kit, opens a square board for a mouse or a finger. Draw lines and closed
shapes, each shape in any of the kit's tints. A tap makes a dot. Recolor gives a shape another tint,
and Rub out takes away a stroke. Tap to mark a key point, drag it to move it, and name or remove it
in the list. Closing the board or the page on unsaved work asks first. The pencil below a figure's
tile reopens it, and the bin deletes it.

- **To be saved,** a figure needs a stroke, a name, a Latin name, and four to eight key points, no
  two closer than a twentieth of the board's width. No other stars may go by its Latin name, in any
  letter case: those of the kit ("Anatis", though "Anas" is free), of your other figures, chosen or
  not, or of an uncharted hemisphere. Otherwise the board says why, and keeps your work.
- **Characters that print nothing,** such as a soft hyphen or a zero-width space, don't count when
  Latin names are compared, or when a name, a title, a seed or a key point's words are judged blank.
  An older atlas or link with such a name still opens, and the board asks for another when that
  figure is next saved. Letters of other alphabets that merely look alike are allowed.
- **The limits** are eight figures to an atlas, 60 strokes to a figure, 200 points to a stroke and
  28 letters to each text. The page says when one is reached. A stroke takes a point only where it
  bends, so a circle that fills the board needs about 40.
- **In the sky** it's a figure like any other, after the kit's twenty. Its size on the board and its
  place there don't matter. Its key stars are joined in the order that you marked them. A dense
  scribble, whose strokes would cross it over a hundred times, is shaded more coarsely, and may
  be found at a smaller size. Saving or choosing any figure places it, or marks it as having no
  place, within five seconds.
- **Redrawing** only its words or tints changes no place, lock, border or number. After any other
  change it keeps its stars and its lock if it has as many key points, they pass the limit on those
  stars in order, facing either way, and the drawing stays inside the rim and off the others.
  Otherwise it's searched for afresh, and if it was locked the page asks first. One that's put away
  stays put away. "Off the others" means that a border can still run between them, crossing neither,
  and that it doesn't surround one. So a stroke that reaches deep into a hollow of a kit figure, as
  between its legs, counts as on it.
- **Deleting** always asks, and takes the figure's words too. Saving and deleting are each one step
  of Undo, and undoing a deletion brings back its words, its place and its lock.
- **They're kept,** chosen or not, through a reload, between tabs and in a link. A link with a
  figure that the board would refuse for any other reason than those characters is damaged. With
  eight figures at every limit, a link is over a megabyte long. If another tab deletes the figure
  that's on the board, a save puts it back.

These always hold:

- No figure of yours is in the sky unless its present key points pass the distortion limit.
- Drawing, redrawing or deleting one never moves a star or another figure, and costs no lock unless
  you agree.
- One that you've saved comes back exactly as it was, on the same stars.

## The rules

The rules are in site/src/rules, which has no vars or views. The page's own actions, in
workshop.stet, have claims too, and those at the top of app.stet cover every handler.

| Rule | What's proved | What's only tested |
|-|-|-|
| Every star belongs to exactly one territory. | The catalog has each of the sky's stars exactly once, with one territory. That belongs to a figure that's in the sky, in the star's own hemisphere, and is uncharted only if that hemisphere has no figure. The stars that a figure stands on are in its own. The index has one chapter for each territory that has stars, with just those stars. | That it's the nearest figure's, and the one whose border is drawn round the star. That the index has every chapter on the screen, and every star just once on five sizes of paper, under its territory's name. |
| A territory's stars are numbered from brightest to faintest. | They're numbered 1, 2, 3 and so on, with no gap or repeat, and none is numbered ahead of a brighter one. | That the chart, the index and the printout show those numbers, how ties are broken, and that no two stars share a name. |
| No two star numbers are written over each other. | The rooms that are set aside for a hemisphere's numbers never overlap, and every key star that's handed to the numbering gets one. | That each number fits its room, with a space to spare, as Chromium sets it in one font, on the screen and in print. That it's beside its star, that the chart hands over every key star, and which numbers are left out. |
| A figure is placed only if its fit passes the distortion limit. | No atlas holds a figure whose measured distortion is over its limit, even one from a link or a saved file. The atlas accepts any fit of a chosen figure that has no place yet, if it passes and is on free bright stars of one hemisphere. | The measure itself, and that the search finds fits. It may miss one that exists. |
| Stars are never moved to improve a match. | Searching, choosing a figure or a star, putting away and locking leave the sky exactly as it was. The density and the band change which stars are seen, and never where they are or how bright. A new sky is made only when the page opens an atlas, or when a setting is changed. A figure has a bright star of its sky for each key point, all in one hemisphere, and shares none with another figure. | That each star is drawn in its place, and that the drawings are bent onto them. |
| A lock holds. | No search or choice of a star moves a locked figure. Locking, choosing or putting away one figure leaves the others' places and locks alone. Only a figure of her own can be redrawn while it's locked, and it stays locked only on the same stars. After a change of sky or limit, every figure that still has its stars and passes the limit is where it was, and locked if it was. Turning the band, adding stars and easing the limit cost no place and no lock. | That each button acts on its own figure. |
| No setting or click in the kit costs a lock unless she agrees. | Such a change is made at once if it costs no lock. Otherwise the atlas and its Undo are left alone, nothing is saved, and the change waits with a list of just the locks that it would cost. Agreeing makes that very change, and only to the atlas that it was worked out for. No other part of the page can agree for her. | That the question shows that list by her names, and which of its buttons agrees. That Cancel and Escape put the control back, and that another tab's change or a link drops the question. |
| A search never takes a figure out of the sky. | After Search again or Look elsewhere, every figure that had a place has one. | That a search moves any figure at all, that one which has to stay doesn't hold the others back, and that the drawings stay clear of each other. |
| A chosen figure stays chosen. | A search, a lock or a change of sky or limit leaves the same figures chosen, and only those can be in the sky. After a change of sky or limit, each is in the sky or has been searched for. | That Search again takes in every figure that isn't locked, and that one with no place is marked. |
| What's saved comes back. | The record that's made of an atlas gives back the same sky, limit, drawings, chosen figures, locks and key stars, including any that she chose. A record reads back as it was written, and so does a link, with its tale. A search, a lock, a choice of figure or of star, a setting, Undo or Redo calls for a save if it changes the atlas. | That a save writes the record, and that a reload or another tab opens it. That her words are saved at all. That Copy link packs the present atlas and tale, and that a link asks before it replaces your work. That the first edition's saved atlases and links, and its opening atlas, still open as they did. |
| A search in one tab never erases what another has saved. | Nothing is written to the browser's storage except by the task that waits for the other tabs' news, or as the page is left. | That the wait is long enough, in two real tabs. That a change which comes too late is dropped whole and reported, that her drawing stays on the board, and that both tabs' words are kept. |
| A link's question names the drawings that would be lost. | The list has just those figures of hers that the link is judged not to hold. | That judging, and that the question shows the list by her names. |
| No figure of hers is in the sky unless its present key points pass the limit. | In every atlas, the drawing whose fit was measured is the one that the figure has now, and it has a star for each key point. | How the key points are read from the drawing, and that the card gives that measure. |
| Drawing, redrawing or deleting moves no star or other figure, and costs no lock unless she agrees. | Saving or deleting leaves the sky and the limit as they were, and every other figure's drawing, place, lock and choice. A save that would cost its own lock waits for an answer, and a deletion always does. It keeps its stars and its lock if it passes the limit on them, facing as it did, and is judged to have room. | The judging of room. That new words or tints move nothing, that it may face the other way, and that Cancel returns to the board. |
| Choosing a star moves no star, no other figure and none of this figure's other key points. | The key point that was on the one star is on the other. The sky, the limit, her drawings, the chosen figures, the locks, the way that each figure faces and every other key point are as they were. A star is refused just when the figure is locked, the star bears a key point, isn't a bright one of that hemisphere, or would bend it past the limit, or the drawing is judged to have no room. Then the atlas and its Undo are left alone, and nothing is saved. | Which two stars her clicks mean, the judging of room, and that the page gives the right reason. When the wait begins and ends, that it's one step of Undo, and that the mark isn't printed. That a later search keeps clear of the bent drawing. |
| The board saves only a figure that keeps the rules. | Every atlas has at most eight. Each has 1 to 60 strokes of at most 200 points, two names that aren't just spaces, four to eight key points that are far enough apart, and no text over 28 letters. A save is refused just when it would break one of these, a name is blank, or its Latin name reads like a reserved one or another of hers. | Which names are blank, which read alike and which are reserved. That an older atlas or link still opens, that a link which breaks a rule is called damaged, and that the board gives the right reason. That it saves what she drew. |
| A figure's words come and go with it. | Adding or deleting a figure of hers leaves the title and the other figures' legends alone. A name changes only if its figure is judged to have been added, deleted or renamed. | That judging, and so that the other figures keep their names. That a deletion takes the figure's words, and that Undo and Redo bring back the right ones. |
| A step that changes nothing costs no Undo or Redo. | A search that's judged to have moved nothing gives back the very same atlas. | That judging, that the page then records no step, and the same for links, settings and words. |
| A title or a name is never too long for the chart. | Whatever a link holds, the title that's given to the views has 1 to 44 letters, and a name 1 to 28. One that fits and isn't blank is given whole, apart from the spaces round it. | That it fits where it's drawn, and how a long name is broken and sized. |
| A field says when it can't take it all. | The page reckons that something is left out just when the text would be over the limit, and that what's taken is as much of its start as fits. | That the browser takes just that much, and that the page then says so. That the longest legend is saved, fits its card on a phone and prints whole. |

Where the proofs stop:

- They don't rule out a panic or a long wait. They assume that measuring a fit, judging room,
  comparing names, finding room for a key star's number and scattering a sky finish.
- They follow an action up to the moment that it calls for a save, and rest on Stet's experimental
  model of a page. No claim covers what the page draws.
- Some are about a rule, and it's only tested that the page uses that rule: that a redrawn figure
  stays if it can, that a new sky or limit sets off a search, and that words follow their figure.
- Undo, Redo and another tab's change replace the whole atlas. What they bring keeps the rules about
  any one atlas, but that it's the right one is only tested.
- That a link gives the same sky in another browser rests on Stet's own trigonometry, which is meant
  to give the same bits everywhere.

It's also only tested that drawings keep inside their borders, that names keep clear of each other,
that a padlock with the focus is in view, that the plate prints on one sheet, and that the Duck's
longest legend shares a sheet with its stars. The five seconds are only timed, in Chromium, on two
dozen or so shaded drawings, each of which takes about a second or less.
The ranges of the settings are checked at run time, as they come in.

## Known limits

- A border can cut a heavily shaded figure.
- A seed with two spaces in a row is printed with one, which names another sky.
- The browser's Print gives blank sheets while a dialog is open.
- A double click whose second click strays can zoom and also move a key point.
- A finger's tap on a star very near a padlock can press the padlock.
- A name can cover a star's number.
- A large drawing whose key points are huddled together may find no place. Spreading them helps.
- Two tabs' saves within a few hundredths of a second can clash, and nothing is said.

## What the brief left open

- **Distortion** is what's left after the sketch has been moved, turned, scaled and perhaps mirrored
  to suit its stars: how far the key points still are from them, as a share of how far the stars are
  from their own center. Both are root mean squares, measured on the chart, and it's rounded up.
- **A bright star** is one of the first four magnitudes. The band adds only faint ones, so tilting
  it never disturbs a figure. Stars of equal magnitude are numbered in the order they were scattered.
- **A territory** is all that's nearer to one figure than to the others in its hemisphere. None
  crosses the equator, and a hemisphere with no figures is a single uncharted territory.
- **The rules outrank a lock.** A stricter limit, a thinner sky or a new seed can unlock a figure,
  once you've agreed. It's then searched for afresh, and Undo brings it back.
- **A long name** breaks at a space onto two lines. It's set smaller only if a line is still wider
  than about a fifth of a hemisphere, or its figure is hemmed in. A single long word can only shrink.
- **A figure that can't be placed** stays chosen, is marked in the kit, and isn't printed.

## The code

| In site/src | |
|-|-|
| rules/ | The sky, the search, the atlas that accepts or refuses each find, the territories and the catalog |
| kit/ | The sketches. A new one needs three entries in figures.stet and a line in legends.stet. Her own drawings are here too, with the folio that holds them, and a Model stands for either kind |
| drawing/ | Path data for the engraving, the borders, the band and the names, and where each number goes |
| chart/, panels/ | The views of the plate, and of everything round it |
| workshop, telling, drafting, spotlight, marking, sharing | The page's state: the atlas, its words, what's on the board, what's picked, the star that's marked, and links |
| keeping | Saves the atlas and its words, once the tab has heard from the others |
| typing | Holds each field to its limit |

The page uses Stet's look, zoomable, data_table, undo, tabs, dialog, toasts, tooltips, shortcuts and
icons. The printed index isn't a data_table, since it has to flow down six columns beside each
figure, and has nothing to sort or page. extra/panes is left out because the side panel has one
natural width. extra/gestures tells a double click on the chart, but the board does without it, since
it holds back the start of a stroke in case that's a tap. The prompt for a star is on the card and
isn't a toast, since it has to last just as long as the wait.
