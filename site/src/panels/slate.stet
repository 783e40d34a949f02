// The square that she draws on, and what each tool does there.
import ../chart/figure { Engraving }
import ../drafting
import ../drawing/engraving { engrave }
import ../drawing/paths { line_through, polygon }
import ../kit/drawing { Coordinate, Mark, PenStroke, board_width, most_marks, squared_distance }
import ../kit/penwork { Trail, key_near, shape_at, stroke_at }
import ../kit/sketch { Sketch, Tint }
import ../kit/sketching { grain_of, place_of, whole_board }

pub table Tool | title: Str   | hint: Str {
  line         | "Line"       | "Drag to draw a line, or tap for a dot."
  shape        | "Shape"      | "Drag round a shape. It closes when you let go."
  recolor      | "Recolor"    | "Pick a tint, and tap a shape."
  rub_out      | "Rub out"    | "Tap a stroke to rub it out."
  keys         | "Key points" | "Tap where a star should be. Drag a point to move it."
}

// These are in the board's units. A key point can be dragged from outside its disc, but a tap there
// marks another, and so does a press that slips only a little.
const stroke_reach = 35.0
const key_reach = 70.0
const key_radius = 22
const slip = 20

// What the pointer that's down is doing.
type Gesture =
  | drawing(Trail)
  | near_key(index: Int, pressed: Mark)
  | moving_key(index: Int, pressed: Mark, origin: Mark)

pub view Slate(tool: Tool, tint: Tint) {
  var gesture: Gesture? = none
  var pointer = 0

  live ink: Tint? = if tool == :shape { tint } else { none }

  fn press(event: PointerEvent) {
    if event.button != 0 or (@gesture is not none and event.id != @pointer) { return }
    (@pointer, @gesture) = (event.id, none)
    drafting.say("")
    at = mark_under(event)
    match tool {
      :line | :shape => if drafting.has_room_for_stroke() {
        @gesture = :drawing(Trail(at, tolerance_of(event)))
      }
      :recolor => if shape_at(drafting.drawing, at, stroke_reach) is some(i) {
        drafting.recolor(i, tint)
      }
      :rub_out => if stroke_at(drafting.drawing, at, stroke_reach) is some(i) {
        drafting.rub_out(i)
      }
      :keys => @gesture = take_key(at)
    }
  }

  fn follow(event: PointerEvent) {
    if event.id != @pointer { return }
    at = mark_under(event)
    if @gesture is some(:near_key(index, pressed)) and squared_distance(at, pressed) > slip * slip {
      @gesture = moving(index, pressed)
    }

    if @gesture is some(:moving_key(index, pressed, origin))
        and index < drafting.drawing.keys.size {
      drafting.move_key(
        index,
        (on_board(origin.0 + at.0 - pressed.0), on_board(origin.1 + at.1 - pressed.1)),
      )
    }

    if edit @gesture is some(:drawing(trail)) and not trail.extend(at) {
      finish(event)
      drafting.say(
        "A stroke holds {most_marks} points, so that one ends there. Go on with another."
      )
    }
  }

  fn finish(event: PointerEvent) {
    if event.id != @pointer { return }
    match @gesture.take() {
      some(:drawing(trail)) => drafting.add_stroke(trail.stroke(@ink))
      some(:near_key(_, pressed)) => drafting.add_key(pressed)
      else => {}
    }
  }

  <svg
    class="slate"
    viewBox="0 0 {board_width} {board_width}"
    role="img"
    aria-label="Drawing board"
    on.pointerdown={press(event)}
    on.pointermove={follow(event)}
    on.pointerup={finish(event)}
    on.pointercancel={finish(event)}
  >
    <Strokes shows_outlines={tool == :rub_out}/>
    if @gesture is some(:drawing(trail)) {
      <path class="wet" d={line_through(trail.marks.map(place_of))} style.fill={@ink?.color}/>
    }
    <KeyPoints/>
  </svg>
}

fn take_key(at: Mark) -> Gesture? {
  keys = copy drafting.drawing.keys
  index = key_near(drafting.drawing, at, key_reach) else {
    return if drafting.add_key(at) { moving(keys.size, at) } else { none }
  }

  is_on_it = squared_distance(keys[index].at, at) <= key_radius * key_radius
  if is_on_it { moving(index, at) } else { :near_key(index, at) }
}

// Another finger may have removed the key point meanwhile.
fn moving(index: Int, pressed: Mark) -> Gesture? {
  drafting.drawing.keys.get(index).map(key => Gesture.moving_key(index, pressed, key.at))
}

// A drag that leaves the board runs along its edge.
fn mark_under(event: PointerEvent) -> Mark {
  scale = F64(board_width) / event.width
  (
    (event.x * scale).round().to_int_clamped(0, board_width),
    (event.y * scale).round().to_int_clamped(0, board_width),
  )
}

fn on_board(place: Int) -> Coordinate { place.clamp(0, board_width) }

// A pointer moves in whole pixels, and those steps aren't bends in her line.
fn tolerance_of(event: PointerEvent) -> F64 { max(2.0, 1.2 * F64(board_width) / event.width) }

// They're engraved at four times a sketch's size, which is about what a figure has on the chart.
view Strokes(shows_outlines: Bool) {
  live strokes = drafting.drawing.strokes
  live grain = grain_of(@strokes, whole_board)

  <g transform="scale(2.5)">
    for i, stroke in @strokes key i { <Inked stroke={stroke} grain={@grain}/> }
  </g>
  if shows_outlines {
    <path class="outlines" d={@strokes.map(outline_of).join("")}/>
  }
}

view Inked(stroke: PenStroke, grain: F64) {
  live sketch = Sketch {
    tints: (:umber, :umber),
    keys: [],
    links: [],
    strokes: [whole_board.stroke(stroke)],
    grain,
  }

  live cuts = engrave(@sketch, run => run.map(at => at * 4.0))

  <Engraving cuts={@cuts} tints={@sketch.tints}/>
}

fn outline_of(stroke: PenStroke) -> Text {
  points = stroke.marks.map(place_of)
  if stroke.tint is none { line_through(points) } else { polygon(points) }
}

view KeyPoints() {
  live places = drafting.drawing.keys.map(key => place_of(key.at))

  <path class="links" d={line_through(@places)}/>
  for i, at in @places key i {
    <g class="key-point" transform="translate({at.x} {at.y})">
      <circle r={key_radius}/><text y="11">"{i + 1}"</text>
    </g>
  }
}
