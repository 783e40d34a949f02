// The catalog as a reader meets it, a territory at a time.
import ../kit/figures { Figure, kit_figures }
import ../kit/folio { Folio }
import ./catalog { Entry }
import ./fit { Fit }
import ./territory { Territory }

pub data Chapter { key territory: Territory, entries: List<Entry> }

// The chapters are in the kit's order, and an uncharted hemisphere comes last.
pub fn chapters(entries: [Entry], kit: [Figure] = kit_figures) -> List<Chapter> {
  claim every chapter in result {
    chapter.entries == entries.filter(entry => entry.territory == chapter.territory)
  }

  // Every entry's territory has a chapter, none has two, and no chapter is empty.
  claim every chapter in result { not chapter.entries.is_empty() }
  claim every entry in entries {
    any chapter in result { chapter.territory == entry.territory }
  }

  claim every i, a in result {
    every j, b in result { i == j or a.territory != b.territory }
  }

  territories = Set.of(entries.map(entry => entry.territory)).keys().sorted_by(it => rank(it, kit))
  territories.map(territory => Chapter {
    territory,
    entries: entries.filter(entry => entry.territory == territory),
  })
}

fn rank(territory: Territory, kit: [Figure]) -> (Int, Int) {
  match territory {
    :figure(figure) => (0, kit.find(figure) else kit.size)
    :uncharted(hemisphere) => (1, Int(hemisphere))
  }
}

// A star's name, such as "3 Anatis" for the third brightest in the Duck.
pub fn designation(entry: Entry, folio: Folio) -> Text {
  match entry.territory {
    :figure(figure) => "{entry.number} {folio.model_of(figure).genitive()}"
    :uncharted(hemisphere) => "{entry.number} {hemisphere.genitive}"
  }
}

// The part of a figure that a star stands for, or nothing if it's at no key point.
pub fn part_played(entry: Entry, fits: [Fit]) -> Text {
  for fit in fits {
    if fit.stars.find(entry.star) is some(i) { return fit.model().part(i) }
  }

  ""
}
