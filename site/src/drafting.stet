// The drawing that's on the board. None of it is in the atlas until it's saved.
import router
import unicode
import widgets/dialog
import widgets/toasts
import ./kit/drawing { Drawing, Fault, Key, Mark, PenStroke, most_keys, most_strokes }
import ./kit/sketch { Tint }
import ./kit/words { is_blank }
import ./telling
import ./wording { fault_text }
import ./workshop

// The figure that the board is open for, and its drawing as it was then.
pub data Sitting { id: Int, opened: Drawing }

pub var sitting: Sitting? = none
pub var drawing = Drawing {}

// The limit that her last move ran into, or why her last save wasn't made.
pub var notice = ""

// Once a save has been refused, the board lists what's still wrong as she mends it.
var was_refused = false

pub live faults: List<Fault> = if @was_refused and @sitting is some(it) {
  workshop.folio.faults(it.id, finished(it))
} else {
  []
}

live has_unsaved_work = @sitting is some(it) and it.opened != @drawing

// A new id is random, so that another tab's board can't take a new figure for a deleted one.
pub fn open_blank() {
  if workshop.folio.is_full() { return toasts.show(fault_text(:no_room), kind: :warning) }
  open(Random.below(1_000_000_000), Drawing {})
}

// The board has the name that the chart has, which may have been written on the figure's card.
pub fn reopen(id: Int) {
  saved = workshop.folio.drawing_of(:own(id)) else return
  open(id, Drawing { ..saved.value, name: telling.name_of(:own(id)) })
}

fn open(id: Int, opened: Drawing) {
  (@sitting, @drawing) = (Sitting { id, opened }, opened)
  (@notice, @was_refused) = ("", false)
}

pub action close() {
  skip if running

  if @has_unsaved_work {
    is_sure = await dialog.confirm(
      "Close the board without saving?",
      detail: "What you have done on it would be lost.",
      accept: "Discard",
      decline: "Keep drawing",
      is_destructive: true,
    )

    if not is_sure { return }
  }

  @sitting = none
}

task guard_unsaved_work {
  run while @has_unsaved_work

  await router.ask_before_leaving("Leave without saving your drawing?")
}

pub fn save() {
  work = @sitting else return
  @notice = ""
  @was_refused = not workshop.save_drawing(work.id, finished(work))
  if not @was_refused { close_if_saved() }
}

// A save that would cost a lock isn't made until she agrees, and another tab's save can undo one
// that hasn't been written yet. The board stays open through both.
pub action close_if_saved() {
  restart if running

  await until not workshop.is_unsaved
  work = @sitting else return
  if workshop.folio.drawing_of(:own(work.id))?.value == finished(work) { @sitting = none }
}

// What's on the board, as it would be saved.
fn finished(work: Sitting) -> Drawing {
  done = trimmed(@drawing)
  if done.name == work.opened.name { with_saved_name(done, work.id) } else { renamed(done) }
}

fn trimmed(draft: Drawing) -> Drawing {
  Drawing { ..draft, name: unicode.trim(draft.name), latin: unicode.trim(draft.latin) }
}

fn renamed(take draft: Drawing) -> Drawing { Drawing { ..draft, naming: draft.naming +% 1 } }

// The board may have opened with a name from the figure's card. That one stays with the tale, where
// Undo leaves it alone, and the drawing keeps its own.
fn with_saved_name(take draft: Drawing, id: Int) -> Drawing {
  saved = workshop.folio.drawing_of(:own(id)) else return draft

  // An older figure whose own name prints nothing has to take the card's, or it couldn't be saved.
  if is_blank(saved.name) { return draft }
  Drawing { ..draft, name: saved.name, naming: saved.naming }
}

pub fn say(words: Str) { @notice = words }

// These two say so if the drawing can't take another.
pub fn has_room_for_stroke() -> Bool {
  if @drawing.strokes.size < most_strokes { return true }
  say("A figure holds {most_strokes} strokes. Rub one out to draw another.")
  false
}

fn has_room_for_key() -> Bool {
  if @drawing.keys.size < most_keys { return true }
  say("A figure holds {most_keys} key points. Remove one to mark another.")
  false
}

pub fn add_stroke(stroke: PenStroke) {
  if has_room_for_stroke() { @drawing.strokes.push(stroke) }
}

pub fn rub_out(index: Int) { _ = @drawing.strokes.remove(index) }

pub fn recolor(index: Int, tint: Tint) { @drawing.strokes[index].tint = tint }

pub fn add_key(at: Mark) -> ignorable Bool {
  if not has_room_for_key() { return false }
  @drawing.keys.push(Key { at })
  true
}

pub fn move_key(index: Int, to: Mark) { @drawing.keys[index].at = to }

pub fn remove_key(index: Int) {
  _ = @drawing.keys.remove(index)
  say("")
}

pub fn set_part(index: Int, part: Str) { @drawing.keys[index].part = part }

pub fn set_name(name: Str) { @drawing.name = name }

pub fn set_latin(latin: Str) { @drawing.latin = latin }
