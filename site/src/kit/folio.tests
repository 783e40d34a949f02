import unicode
import ../rules/tale { Tale, first_title }
import ./drawing { Key, PenStroke }
import ./samples { key_at, raven, staff }

fn folio_of(drawings: [Drawing]) -> Folio {
  var folio = Folio()
  for id, drawing in drawings {
    if folio.faults(id, drawing).is_empty() { folio.put(id, Frozen.of(drawing)) }
  }

  expect folio.drawings.size == drawings.size
  folio
}

fn with_key(key: Key) -> Drawing { Drawing { ..raven, keys: raven.keys + [key] } }

const refused: List<(Drawing, Fault)> = [
  (Drawing { ..raven, keys: raven.keys[..3] }, :too_few_keys),
  (with_key(key_at(53, 50)), :keys_too_close(4, 5)),
  (with_key(Key { at: (530, 539) }), :keys_too_close(4, 5)),
  (Drawing { ..raven, strokes: [] }, :no_stroke),
  (Drawing { ..raven, name: " \u{a0}" }, :no_name),
  (Drawing { ..raven, latin: "" }, :no_latin),
  (Drawing { ..raven, latin: "anatis" }, :latin_taken),
  (Drawing { ..raven, latin: "Galli" }, :latin_taken),
  (Drawing { ..raven, latin: "Boreae" }, :latin_taken),
  (Drawing { ..raven, latin: " AUSTRI " }, :latin_taken),
  (Drawing { ..raven, name: "a".repeat(29) }, :over_a_limit),
  (Drawing { ..raven, latin: "a".repeat(29) }, :over_a_limit),
  (with_key(key_at(90, 90, "a".repeat(29))), :over_a_limit),
  (Drawing { ..raven, keys: List.filled_by(9, i => key_at(10 * i, 0)) }, :over_a_limit),
  (Drawing { ..raven, strokes: List.filled(61, raven.strokes[0]) }, :over_a_limit),
  (Drawing { ..raven, strokes: [PenStroke { marks: List.filled(201, (0, 0)) }] }, :over_a_limit),
  (Drawing { ..raven, strokes: [PenStroke { marks: [] }] }, :over_a_limit),
]

fn read_back(drawings: [Drawing]) -> Folio? {
  entries = List.filled_by(drawings.size, id => "[{id},{json.encode(drawings[id])}]")
  json.try_decode<Folio>("\{\"drawings\":[{entries.join(",")}]}")
}

test "each fault is refused with its own reason, and can't be read from a link either" {
  for (drawing, fault) in refused {
    expect Folio().faults(0, drawing) == [fault] and read_back([drawing]) is none
  }
}

test "a drawing that's right at the limits is accepted, and reads back" {
  for drawing in [
    raven,
    staff,
    with_key(key_at(56, 50)),
    with_key(key_at(53, 54)),
    Drawing { ..raven, name: "🐦".repeat(28), latin: "Anas" },
    Drawing { ..raven, keys: List.filled_by(8, i => key_at(5 * i, 0)) },
    Drawing { ..raven, strokes: List.filled(60, PenStroke { marks: List.filled(200, (0, 1000)) }) },
  ] {
    expect read_back([drawing]) == folio_of([drawing])
  }
}

test "two of her figures can't share a Latin name, however it's typed, but one can keep its own" {
  first = Drawing { ..raven, latin: "Corvī Magni" }
  second = Drawing { ..staff, latin: each("CORVĪ MAGNI", "Corvī  Magni ", "Corvi\u{304} Magni") }
  expect folio_of([first]).faults(1, second) == [:latin_taken]
    and read_back([first, second]) is none
  expect folio_of([first]).faults(0, second) == []
}

// All that Unicode calls invisible and has assigned, and some others that a browser leaves out.
fn unprinted() -> List<Text> {
  codes = List.filled_by(0x1_0000, code => code) + List.filled_by(0x1000, i => 0xE_0000 + i)
  invisible = codes.filter_map(code => Char.of(code)).filter(letter => {
    unicode.is_default_ignorable(letter) and unicode.category(letter) != :unassigned
  })

  invisible.map(letter => "{letter}") + ["\u{1}", "\u{7f}", "\u{9c}", "\u{fff9}", "\u{fffc}"]
}

test "no character that prints nothing makes a Latin name another, wherever it's put" {
  set_time_limit(2m)
  folio = folio_of([Drawing { ..raven, latin: "Corvī Magni" }])
  for it in unprinted() {
    for latin in ["{it}Anatis", "Ana{it}tis", "Anatis {it}", "Corvi{it}\u{304} {it} Magni"] {
      expect folio.faults(1, Drawing { ..staff, latin }) == [:latin_taken]
    }

    // Nor does it make two names one.
    hers = Drawing { ..staff, latin: "Corvī{it}Magni" }
    expect folio.faults(1, hers) == [] and folio.faults(0, hers) == []
    expect folio_of([hers]).faults(1, Drawing { ..raven, latin: "corvīmagni" }) == [:latin_taken]
  }
}

test "nor does one fill a blank, on the board or below the chart" {
  set_time_limit(2m)
  for it in unprinted() + ["\u{2800}"] {
    blank = "{it} {it}"
    expect Folio().faults(0, Drawing { ..raven, name: blank, latin: blank })
      == [:no_name, :no_latin]
    var tale = Tale { title: blank }
    tale.names[:duck] = blank
    expect tale.shown_title() == first_title and tale.name_of(:duck, Folio()) == "The Duck"
    expect folio_of([with_key(key_at(90, 90, blank))]).model_of(:own(0)).part(5) == "point 6"
  }
}

test "whatever was saved with such a character can still be read" {
  set_time_limit(2m)
  for it in unprinted().filter(it => it != "\u{feff}") {
    drawings =
      [it, "Ana{it}tis", "Corvus", "Cor{it}vus"].map(latin => Drawing { ..raven, name: it, latin })
    expect read_back(drawings)?.drawings.values().map(drawing => drawing.value) == drawings
  }
}

test "no save may hold a name that both the older board and today's would refuse" {
  expect read_back([Drawing { ..raven, name: " " }]) is none
  expect read_back([Drawing { ..raven, latin: " " }]) is none
  expect read_back([raven, Drawing { ..staff, latin: "corvus" }]) is none

  // Only the older board took this for a space.
  pair = [Drawing { ..raven, latin: "Cor vus" }, Drawing { ..staff, latin: "Cor\u{feff}vus" }]
  expect read_back(pair) == folio_of(pair)
}

test "letters of other alphabets that only look alike are allowed" {
  expect Folio().faults(0, Drawing { ..raven, latin: "\u{391}n\u{430}tis" }) == []
}

test "a ninth figure has no room, though any of the eight can be redrawn" {
  nine = List.filled_by(9, i => Drawing { ..raven, latin: "Corvus {i}" })
  var folio = folio_of(nine[..8])
  expect folio.faults(8, nine[8]) == [:no_room] and folio.faults(3, nine[8]) == []
  expect read_back(nine) is none and read_back(nine[..8]) == folio
  folio.remove(2)
  expect folio.faults(8, nine[8]) == [] and folio.drawings.keys() == [0, 1, 3, 4, 5, 6, 7]
}
