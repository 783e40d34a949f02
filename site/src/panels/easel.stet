// The chart in its zooming frame, with the card of the figure that has been picked on it.
import browser
import icons { Icon }
import page
import extra/zoomable { Zoom, Zoomable }
import ../chart/plate { Plate }
import ../spotlight
import ./constellation { Constellation }

// This leaves out a padlock that was clicked, which mustn't move from under the pointer.
const focused_padlock = ".padlock:focus-visible"

pub view Easel() {
  var zoom = Zoom()

  // What was asked for may be off the screen, or outside the part that's zoomed in on.
  task bring_into_view {
    restart on spotlight.visits

    if spotlight.visits == 0 { return }
    @zoom = Zoom()
    await next_draw()
    Window.scroll_into_view("spotlit")
  }

  // The browser can't scroll the frame, so the padlock is moved as near to its middle as the
  // plate's edges allow.
  action show_focused_padlock() {
    restart if running

    padlock = page.rect(focused_padlock) else return
    plate = page.rect(".plate") else return
    x = (padlock.x + padlock.width / 2.0 - plate.x) / plate.width
    y = (padlock.y + padlock.height / 2.0 - plate.y) / plate.height
    edge = 0.5 / @zoom.scale
    @zoom = Zoom(scale: @zoom.scale, x: x.clamp(edge, 1.0 - edge), y: y.clamp(edge, 1.0 - edge))
    await next_draw()

    // The browser has already scrolled the page, toward where the padlock was.
    for selector in [".easel", focused_padlock] {
      document.query_selector(selector)?.scroll_into_view(block: :nearest)
    }

    card = page.rect(".inspector") else return
    if page.rect(focused_padlock) is some(shown) and card.overlaps(shown) { spotlight.clear() }
  }

  <div class="easel">
    <Zoomable label="Star chart" zoom={edit @zoom} on.focusin={show_focused_padlock()}>
      <Plate/>
    </Zoomable>
    if spotlight.fit is some(fit) {
      <aside class="inspector" aria-label="Picked figure">
        <Constellation key={fit.figure} figure={fit.figure} is_picked={true}>
          <button class="icon small" aria-label="Close" on.click={spotlight.clear()}>
            <Icon name={icons.x}/>
          </button>
        </Constellation>
      </aside>
    }
  </div>
}
