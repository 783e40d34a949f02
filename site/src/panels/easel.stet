// The chart in its zooming frame, with the card of the figure that has been picked on it.
import icons { Icon }
import extra/zoomable { Zoom, Zoomable }
import ../chart/plate { Plate }
import ../spotlight
import ./constellation { Constellation }

pub view Easel() {
  var zoom = Zoom()

  // What was asked for may be off the screen, or outside the part that's zoomed in on.
  task bring_into_view {
    restart on spotlight.visits

    if spotlight.visits == 0 { return }
    @zoom = Zoom()
    await next_draw()
    Window.scroll_into_view("spotlit")
  }

  <div class="easel">
    <Zoomable label="Star chart" zoom={edit @zoom}><Plate/></Zoomable>
    if spotlight.fit is some(fit) {
      <aside class="inspector" aria-label="Picked figure">
        <Constellation key={fit.figure} figure={fit.figure}>
          <button class="icon small" aria-label="Close" on.click={spotlight.clear()}>
            <Icon name={icons.x}/>
          </button>
        </Constellation>
      </aside>
    }
  </div>
}
