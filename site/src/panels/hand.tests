// Drawing on the board, for its tests.
import test_tabs { BrowserTab, css }
import ../kit/drawing { Drawing, Mark }

pub type Hand = mouse | finger

pub fn Hand.press(self, tab: BrowserTab, target: Str) {
  if self == :finger { tab.tap(target) } else { tab.click(target) }
}

// A path of one place is a tap.
pub fn Hand.trace(self, tab: BrowserTab, path: [Mark]) {
  for i, (x, y) in path {
    match self {
      :finger if i == 0 => tab.finger_down(css(".slate"), F64(x), F64(y))
      :finger => tab.finger_move(css(".slate"), F64(x), F64(y))
      :mouse => {
        tab.point_at(css(".slate"), F64(x), F64(y))
        if i == 0 { tab.pointer_down() }
      }
    }
  }

  if self == :finger { tab.finger_up() } else { tab.pointer_up() }
}

// Opens the board and draws this on it, without saving.
pub fn Hand.draw(self, tab: BrowserTab, drawing: Drawing) {
  @press(tab, "Draw a figure")
  for stroke in drawing.strokes {
    @press(tab, stroke.tint?.name else "Line")
    @trace(tab, stroke.marks)
  }

  @press(tab, "Key points")
  for key in drawing.keys { @trace(tab, [key.at]) }
  for i, key in drawing.keys {
    if not key.part.is_empty() { tab.type("What point {i + 1} is", key.part) }
  }

  tab.type("Name", drawing.name)
  tab.type("Latin name", drawing.latin)
}

pub fn refusals(tab: BrowserTab) -> List<Text> { tab.texts(css(".refusals p")) }

pub fn is_board_open(tab: BrowserTab) -> Bool { tab.count(css(".board")) == 1 }
