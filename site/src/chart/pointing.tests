// Finding places on the chart and clicking them, for its tests.
import test_tabs { BoundingBox, BrowserTab, css }
import ../panels/hand { Hand }
import ../rules/plane { Point, point }
import ../rules/star { Hemisphere }

// Where a hemisphere's pole is in the window, and how many pixels it has to a unit of the chart.
pub data Drawn { pole: Point, scale: F64 }

// This goes by the parallel of 15°, whose radius is 375.
pub fn as_drawn(tab: BrowserTab, side: Hemisphere) -> Drawn {
  ring = tab.bounding_box(css(".{side.name} .graticule circle:first-child"))
  Drawn { pole: middle(ring), scale: ring.width / 750.0 }
}

pub fn Drawn.in_window(self, at: Point) -> Point { @pole + at * @scale }

pub fn middle(box: BoundingBox) -> Point {
  point(box.x + box.width / 2.0, box.y + box.height / 2.0)
}

// A place in the window, in pixels from the easel's corner.
pub fn on_easel(tab: BrowserTab, at: Point) -> Point {
  easel = tab.bounding_box(css(".easel"))
  at - point(easel.x, easel.y)
}

// The place is measured from the easel's corner. No time passes after the click.
pub fn click_easel(tab: BrowserTab, at: Point, hand: Hand = :mouse) {
  if hand == :finger {
    tab.finger_down(css(".easel"), at.x, at.y)
    tab.finger_up()
  } else {
    tab.point_at(css(".easel"), at.x, at.y)
    tab.pointer_down()
    tab.pointer_up()
  }
}
