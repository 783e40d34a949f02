// The button beside a figure's name that locks it in place.
import ../kit/figures { Figure }
import ../marking
import ../rules/plane { Point }
import ../workshop

const reach = 24.0

// A press near the padlock counts too, but never from farther away than it has `room` for.
pub view Padlock(figure: Figure, name: Str, at: Point, room: F64) {
  is_locked = workshop.is_locked(figure)

  <g
    class="padlock"
    transform="translate({at.x} {at.y})"
    role="button"
    tabindex="0"
    aria-label="Lock {name}"
    aria-pressed={is_locked}
    data-tip={if is_locked { "Unlock" } else { "Lock in place" }}
    on.click={if not marking.takes(event, is_on_button: true) { workshop.toggle_lock(figure) }}
    on.keydown.enter={workshop.toggle_lock(figure)}
    on.keydown.space.prevent={workshop.toggle_lock(figure)}
  >
    <circle class="reach" r={reach} style.--most-scale="{room / reach}"/>
    <circle class="seal" r="12"/>
    <path
      class="shackle"
      d={
        if is_locked {
          "M-3.4 -1V-3.6A3.4 3.4 0 0 1 3.4 -3.6V-1"
        } else {
          "M-3.4 -1V-4.6A3.4 3.4 0 0 1 3.2 -5.8"
        }
      }
    />
    <rect x="-5.4" y="-1" width="10.8" height="8" rx="1.4"/>
  </g>
}
