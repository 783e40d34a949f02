// The storyteller's own words, and how she wants them shown. They outlast any sky, and a figure
// keeps its words while it's put away.
import json { Json }
import unicode
import ../kit/figures { Figure }
import ../kit/folio { Folio }
import ../kit/legends { first_legend }
import ../kit/words { is_blank }
import ./territory { Territory }

pub const first_title = "An Atlas of New Heavens"

// The most letters that can be typed, and that the chart has room for.
pub const longest_title = 44
pub const longest_name = 28

pub table Coloring | title: Str {
  parchment        | "Parchment"
  midnight         | "Midnight"
}

pub Coloring is Json

// The texts are just what has been typed.
pub data Tale {
  title: Text = "",
  coloring: Coloring = :parchment,
  prints_faint_stars: Bool = true,
  names: Map<Figure, Text> = Map(),
  legends: Map<Figure, Text> = Map(),
}

pub Tale is Json

// Whatever a link holds, what's shown isn't too long, and words that fit are shown whole.
spec fn is_shown(text: Str, typed: Str, most: Int) -> Bool {
  words = unicode.trim(typed)
  1 <= text.char_count() <= most
    and if words.char_count() <= most and not is_blank(words) { text == words }
}

// The chart can't do without a title or a name, so a blank one gives way to the usual one.
pub fn Tale.shown_title(self) -> Text {
  claim is_shown(result, @title, longest_title)

  shown(@title, first_title, longest_title)
}

pub fn Tale.name_of(self, figure: Figure, folio: Folio) -> Text {
  claim is_shown(result, @names.get(figure) else "", longest_name)

  shown(@names.get(figure) else "", folio.model_of(figure).title(), longest_name)
}

pub fn Tale.territory_name(self, territory: Territory, folio: Folio) -> Text {
  match territory {
    :figure(figure) => @name_of(figure, folio)
    :uncharted(hemisphere) => hemisphere.uncharted
  }
}

// A legend that has been rubbed out stays blank.
pub fn Tale.legend_of(self, figure: Figure) -> Text {
  @legends.get(figure) else first_legend(figure)
}

// When her figures change, the words of one that comes or goes are taken from the `kept` tale, and
// so is the name of one that was renamed on the board. All other words stay as they are.
pub fn Tale.follow(edit self, before: Folio, after: Folio, kept: Tale) {
  claim every figure: Figure { @has_followed(figure, old self, before, after, kept) }
  claim identical(self, Tale { ..old self, names: @names, legends: @legends })

  figures = before.kit() + after.kit()
  for at, figure in figures {
    invariant every other: Figure {
      if figures[..at].has(other) {
        @has_followed(other, old self, before, after, kept)
      } else {
        @legends.get(other) == (old @legends).get(other)
          and @names.get(other) == (old @names).get(other)
      }
    }

    if before.offers(figure) != after.offers(figure) {
      set(edit @legends, figure, kept.legends.get(figure))
    }

    if not is_named_alike(figure, before, after) {
      set(edit @names, figure, kept.names.get(figure))
    }
  }
}

spec fn Tale.has_followed(
  self,
  figure: Figure,
  former: Tale,
  before: Folio,
  after: Folio,
  kept: Tale,
) -> Bool {
  legends = if before.offers(figure) == after.offers(figure) {
    former.legends
  } else {
    kept.legends
  }

  names = if is_named_alike(figure, before, after) { former.names } else { kept.names }
  @legends.get(figure) == legends.get(figure) and @names.get(figure) == names.get(figure)
}

fn is_named_alike(figure: Figure, a: Folio, b: Folio) -> Bool {
  (first, second) = (a.drawing_of(figure), b.drawing_of(figure))
  first?.name == second?.name and first?.naming == second?.naming
}

fn set(edit words: Map<Figure, Text>, figure: Figure, text: Str?) {
  claim words.get(figure) == text
  claim every other: Figure {
    other == figure or words.get(other) == (old words).get(other)
  }

  if text is some(it) { words[figure] = it } else { _ = words.swap_remove(figure) }
}

fn shown(typed: Str, usual: Str, most: Int) -> Text {
  words = unicode.trim(typed).first_chars(most)
  if is_blank(words) { usual } else { words }
}
