// The key star that she has marked, while the page waits for another to take its place. None of
// this is saved, printed or undone.
import page
import ./chart/rim { rim_radius }
import ./rules/aim { Screen }
import ./rules/plane { Point, distance, point }
import ./rules/star { Star }
import ./rules/star_choice { Refusal }
import ./spotlight
import ./workshop

// `tried` is the star that her last click meant, and `refusal` is why that changed nothing.
pub data Wait { marked: Star, tried: Star? = none, refusal: Refusal? = none }

// The spotlight and the workshop stop this whenever they change, so its star is always a key star
// of the figure that's picked.
pub var wait: Wait? = none

pub fn stop() { @wait = none }

// Deals with a click on the chart if it's about a star. Otherwise this returns false, and leaves
// the click to whatever it fell on. A button gives way only to a star that's nearer than its
// middle.
pub fn takes(event: PointerEvent, is_on_button: Bool = false) -> ignorable Bool {
  event.stop_propagation()
  fit = copy spotlight.fit else return false
  to_middle = distance(point(event.x, event.y), point(event.width, event.height) / 2.0)
  star = star_under(event, if is_on_button { min(to_middle, aim.reach) } else { aim.reach })
  if is_on_button and star is none { return false }
  if @wait is some(Wait { marked, .. }) {
    if star == marked { stop() } else { try_star(marked, star) }
  } else if star is some(marked) and fit.stars.has(marked) {
    @wait = Wait { marked, refusal: if workshop.is_locked(fit.figure) { :locked } else { none } }
  } else {
    return false
  }

  true
}

fn try_star(marked: Star, tried: Star?) {
  refusal = if tried is some(to) { workshop.choose_star(marked, to) } else { :no_bright_star }
  if refusal is not none { @wait = Wait { marked, tried, refusal } }
}

// The hemispheres are measured as they're drawn, so this holds for any zoom, scroll or layout.
fn star_under(event: PointerEvent, within: F64) -> Star? {
  (north, south) = (try page.rect(".north .night"), try page.rect(".south .night"))
  scale = north.width / (2.0 * rim_radius)
  screen = Screen { north: middle_of(north), south: middle_of(south), scale }
  screen.star_at(point(event.client_x, event.client_y), workshop.sky.stars, within: within)
}

fn middle_of(box: page.Rect) -> Point { point(box.x + box.width / 2.0, box.y + box.height / 2.0) }
