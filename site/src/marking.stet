// The key star that she has marked, while the page waits for another to take its place. None of
// this is saved, printed or undone.
import page
import extra/gestures
import ./chart/rim { rim_radius }
import ./rules/aim { Screen }
import ./rules/plane { Point, distance, point }
import ./rules/star { Star }
import ./rules/star_choice { Refusal }
import ./spotlight
import ./workshop

// `tried` is the star that her last click meant, and `refusal` is why that changed nothing. A star
// that has no refusal is about to be taken.
pub data Wait { marked: Star, tried: Star? = none, refusal: Refusal? = none }

// The spotlight and the workshop stop this whenever they change, so its star is always a key star
// of the figure that's picked.
pub var wait: Wait? = none

// The frame zooms on a double click, which has to leave the wait as it was. So the last click that
// was about a star can be taken back, and a key point moves only once it's too late for that.
data Click { star: Star?, wait_before: Wait? }

const double_click_time = 350ms

var last_click: Click? = none
var taps = gestures.Taps.new()

pub fn stop() { (@wait, @last_click) = (none, none) }

// Deals with a click on the chart if it's about a star. Otherwise this returns false, and leaves
// the click to whatever it fell on. A button gives way only to a star that's nearer than its
// middle.
pub fn takes(event: PointerEvent, is_on_button: Bool = false) -> ignorable Bool {
  event.stop_propagation()
  is_double = @taps.is_double(PointerEvent { ..event, x: event.client_x, y: event.client_y })
  first = @last_click.take()
  if spotlight.fit is none or (is_double and first is none) { return false }
  to_middle = distance(point(event.x, event.y), point(event.width, event.height) / 2.0)
  star = star_under(event, if is_on_button { min(to_middle, aim.reach) } else { aim.reach })

  // A quick click on a neighboring star counts by itself, unless the browser pairs the two.
  if is_double and first is some(click) and (click.star == star or event.click_count > 1) {
    @wait = click.wait_before
    return true
  }

  settle()
  wait_before = copy @wait
  if (is_on_button and star is none) or not hear(star) { return false }
  @last_click = Click { star, wait_before }
  true
}

// Returns false if the page isn't waiting, and this is no key star of the picked figure.
fn hear(star: Star?) -> Bool {
  if @wait is some(Wait { marked, .. }) {
    if star == marked {
      stop()
    } else if star is none {
      @wait = Wait { marked, refusal: :no_bright_star }
    } else {
      @wait = Wait { marked, tried: star }
      settle_soon()
    }
  } else if star is some(marked) and spotlight.fit is some(fit) and fit.stars.has(marked) {
    @wait = Wait { marked, refusal: if workshop.is_locked(fit.figure) { :locked } else { none } }
  } else {
    return false
  }

  true
}

action settle_soon() {
  restart if running

  await sleep(double_click_time)
  settle()
}

fn settle() {
  if copy @wait is some(Wait { marked, tried: some(tried), refusal: none })
      and workshop.choose_star(marked, tried) is some(refusal) {
    @wait = Wait { marked, tried, refusal }
  }
}

// The hemispheres are measured as they're drawn, so this holds for any zoom, scroll or layout.
fn star_under(event: PointerEvent, within: F64) -> Star? {
  (north, south) = (try page.rect(".north .night"), try page.rect(".south .night"))
  scale = north.width / (2.0 * rim_radius)
  screen = Screen { north: middle_of(north), south: middle_of(south), scale }
  screen.star_at(point(event.client_x, event.client_y), workshop.sky.stars, within: within)
}

fn middle_of(box: page.Rect) -> Point { point(box.x + box.width / 2.0, box.y + box.height / 2.0) }
