// The storyteller's own words, and how she wants them shown. They outlast any sky, and a figure
// keeps its words while it's put away.
import json { Json }
import unicode
import ../kit/figures { Figure }
import ../kit/legends { first_legend }
import ./territory { Territory }

pub const first_title = "An Atlas of New Heavens"

pub table Coloring | title: Str {
  parchment        | "Parchment"
  midnight         | "Midnight"
}

pub Coloring is Json

// The texts are just what has been typed.
pub data Tale {
  title: Text = "",
  coloring: Coloring = :parchment,
  prints_faint_stars: Bool = true,
  names: Map<Figure, Text> = Map(),
  legends: Map<Figure, Text> = Map(),
}

pub Tale is Json

// The chart can't do without a title or a name, so a blank one gives way to the usual one.
pub fn Tale.shown_title(self) -> Text { unless_blank(@title, first_title) }

pub fn Tale.name_of(self, figure: Figure) -> Text {
  unless_blank(@names.get(figure) else "", figure.title)
}

pub fn Tale.territory_name(self, territory: Territory) -> Text {
  match territory {
    :figure(figure) => @name_of(figure)
    :uncharted(hemisphere) => hemisphere.uncharted
  }
}

// A legend that has been rubbed out stays blank.
pub fn Tale.legend_of(self, figure: Figure) -> Text {
  @legends.get(figure) else first_legend(figure)
}

fn unless_blank(typed: Str, usual: Str) -> Text {
  trimmed = unicode.trim(typed)
  if trimmed.is_empty() { usual } else { trimmed }
}
