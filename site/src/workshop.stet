// The atlas that's being worked on. The views read it here, and change it through these functions.
import storage
import extra/undo { History }
import widgets/toasts
import ./drafting
import ./kit/drawing { Drawing }
import ./kit/figures { Figure }
import ./marking
import ./rules/atlas { Atlas }
import ./rules/band { Band }
import ./rules/catalog { catalog }
import ./rules/finding
import ./rules/fit { Limit }
import ./rules/index
import ./rules/opening { opening_atlas }
import ./rules/proposal { Proposal, moves_no_lock }
import ./rules/record { Record, are_alike, is_record_of, record_of }
import ./rules/redrawing
import ./rules/sky { Recipe, Sky }
import ./rules/star { Star }
import ./rules/star_choice { Refusal }
import ./rules/tale { Tale }
import ./telling

live saved = storage.slot<Record?>("atlas", none, on.outside_change: follow_other_tab())

pub var atlas = saved_atlas()

// What this tab has worked out since it last caught up with the others, which keeping.stet sees to.
// A question has nothing to write, but the search that led to it may have kept the tab busy.
type Pending = nothing | question | change

var pending = Pending.nothing

// Undo leaves the words alone, but a step keeps them for any figure that it has to bring back.
data Step { atlas: Atlas, tale: Tale }

var history = History<Step>.new(max_steps: 100)

// A change that would cost locks or a figure, which is waiting for a yes or a no.
pub var proposal: Proposal? = none

// While a slider is held, the band is drawn where it would go.
var trial_band: Band? = none

pub live sky = @atlas.sky
pub live recipe = @sky.recipe
pub live drawn_band = @trial_band else @recipe.band
pub live fits = @atlas.fits
pub live folio = @atlas.folio
pub live kit = @folio.kit()
pub live entries = catalog(@atlas)
pub live chapters = index.chapters(@entries, @kit)

pub live chosen = @kit.filter(figure => @atlas.chosen.has(figure))
pub live unplaced = @chosen.filter(figure => @atlas.fit_of(figure) is none)
pub live unlocked = @chosen.filter(figure => not is_locked(figure))

pub live is_pending = @pending != :nothing
pub live is_unsaved = @pending == :change
pub live has_saved = @saved.found is not none or @is_unsaved
pub live can_undo = @history.can_undo()
pub live can_redo = @history.can_redo()

pub fn is_locked(figure: Figure) -> Bool { @atlas.locked.has(figure) }

// Each action works out the next atlas, and its claims say what it may hand to `change_to` or
// `propose`. They can't be about the var afterward, since a proof lets other code change that
// during a save.
pub fn search_again(figures: [Figure]) {
  claim change_to called
  claim before change_to(next) { finding.only_moves(figures, old @atlas, next) }

  var next = copy @atlas
  finding.search_again(edit next, figures, fresh_variation())
  change_to(next)
}

pub fn toggle_lock(figure: Figure) {
  claim change_to called
  claim before change_to(next) {
    finding.touches_only(figure, old @atlas, next)
      and next.fits == old @atlas.fits
      and identical(next.chosen, old @atlas.chosen)
  }

  claim before change_to(next) {
    if any fit in next.fits { fit.figure == figure } {
      next.locked.has(figure) != (old @atlas.locked).has(figure)
    }
  }

  var next = copy @atlas
  if next.locked.has(figure) { next.unlock(figure) } else { next.lock(figure) }
  change_to(next, may_unlock: [figure])
}

pub fn toggle_chosen(figure: Figure) {
  claim propose called
  claim before propose(next) {
    finding.touches_only(figure, old @atlas, next)
      and next.chosen.has(figure)
        == (next.folio.offers(figure) and not (old @atlas.chosen).has(figure))
  }

  var next = copy @atlas
  if next.chosen.has(figure) {
    finding.put_away(edit next, figure)
  } else {
    finding.choose(edit next, figure, fresh_variation())
  }

  propose(next)
}

// Moves the key point that's on one star to another, or else says why it can't.
pub fn choose_star(from: Star, to: Star) -> Refusal? {
  claim every fit in old @atlas.fits {
    if fit.stars.has(from) {
      (result is none) == star_choice.may_move(old @atlas, fit, from, to)
    }
  }

  claim if result is none {
    change_to called
  } else {
    mark_unsaved never called
      and identical(@atlas, old @atlas)
      and identical(@history, old @history)
  }

  claim before change_to(next) { star_choice.moves_only(from, to, old @atlas, next) }

  var next = copy @atlas
  refusal = star_choice.choose(edit next, from, to)
  if refusal is none { propose(next) }
  refusal
}

// Returns false, and changes nothing, for a drawing that has faults.
pub fn save_drawing(id: Int, drawing: Drawing) -> Bool {
  claim result == (old @atlas.folio).accepts(id, drawing)
  claim if result { propose called } else { propose never called and identical(@atlas, old @atlas) }
  claim before propose(next) {
    finding.touches_only(:own(id), old @atlas, next)
      and next.folio.drawings.get(id)?.value == drawing
  }

  if not @atlas.folio.faults(id, drawing).is_empty() { return false }
  var next = copy @atlas
  redrawing.save(edit next, id, Frozen.of(drawing), fresh_variation())
  propose(next)
  true
}

// A deletion waits for an answer, whether or not it would cost a lock.
pub fn ask_to_delete(id: Int) {
  claim mark_unsaved never called and identical(@atlas, old @atlas)
  claim @proposal is some(asked)
    and identical(asked.before, @atlas)
    and finding.touches_only(:own(id), @atlas, asked.after)
    and not asked.after.folio.offers(:own(id))

  var next = copy @atlas
  redrawing.delete(edit next, id)
  @proposal = Proposal(@atlas, next)
}

pub fn try_band(band: Band?) { @trial_band = band }

// Changes the sky or the limit.
pub fn resettle(recipe: Recipe, limit: Limit) {
  claim propose called or (recipe == old @atlas.sky.recipe and limit == old @atlas.limit)
  claim before propose(next) {
    next.sky.recipe == recipe and next.limit == limit and finding.carries_over(old @atlas, next)
  }

  claim before propose(next) {
    if finding.is_gentle(old @atlas, recipe, limit) { keeps_locks(old @atlas, next) }
  }

  if recipe == @atlas.sky.recipe and limit == @atlas.limit { return }
  propose(finding.carried_to(@atlas, Sky(recipe), limit, fresh_variation()))
}

spec fn keeps_locks(before: Atlas, after: Atlas) -> Bool {
  every figure in before.locked { after.locked.has(figure) }
}

// Makes a change that costs no lock, and asks about any other.
fn propose(take next: Atlas) {
  proved require moves_no_lock(@atlas, next)
  claim before change_to(made, may_unlock) { identical(made, next) and may_unlock.is_empty() }
  claim if keeps_locks(old @atlas, next) {
    change_to called
  } else {
    mark_unsaved never called
      and identical(@atlas, old @atlas)
      and identical(@history, old @history)
      and @proposal is some(asked)
      and identical(asked.before, @atlas)
      and identical(asked.after, next)
  }

  change = Proposal(@atlas, next)
  if change.lost_locks.is_empty() { return change_to(next) }
  @proposal = change
  if @pending == :nothing { @pending = :question }
}

pub fn agree() {
  claim change_to called or not (old @proposal is some(asked) and asked.before == old @atlas)
  claim before change_to(next, may_unlock) {
    old @proposal is some(asked)
      and asked.before == old @atlas
      and identical(next, asked.after)
      and may_unlock == asked.lost_locks
  }

  if @proposal.take() is some(asked) and asked.before == @atlas {
    change_to(asked.after, may_unlock: asked.lost_locks)
  }
}

pub fn decline() { @proposal = none }

pub fn take_over(record: Record) {
  claim mark_unsaved called
  claim before mark_unsaved() {
    every sent: Atlas {
      if is_record_of(record, sent) { are_alike(@atlas, sent) }
    }
  }

  start_over(record.restore())
  mark_unsaved()
}

// For an atlas from a link or another tab. The history is dropped, since Undo couldn't bring back
// the tale that a link replaces, and would erase another tab's work.
fn start_over(take next: Atlas) {
  @atlas = next
  @history.clear()
  drop_questions()
}

pub fn undo() {
  claim mark_unsaved called or @atlas == old @atlas

  var step = present_step()
  if @history.undo(edit step) { go_to(step) }
}

pub fn redo() {
  claim mark_unsaved called or @atlas == old @atlas

  var step = present_step()
  if @history.redo(edit step) { go_to(step) }
}

fn present_step() -> Step { Step { atlas: @atlas, tale: telling.tale } }

fn go_to(step: Step) {
  former = replace(edit @atlas, step.atlas)
  drop_questions()
  mark_unsaved()
  telling.follow(former.folio, step.atlas.folio, step.tale)
}

fn change_to(take next: Atlas, may_unlock: [Figure] = []) {
  // Every action has to prove these, even one that's added later.
  proved require moves_no_lock(@atlas, next)
  proved require every figure in @atlas.locked { next.locked.has(figure) or may_unlock.has(figure) }

  claim mark_unsaved called or next == old @atlas
  claim before mark_unsaved() { identical(@atlas, next) }

  if next == @atlas { return }
  @history.record(present_step())

  // Only Undo and Redo have words to bring back. Here a figure that's added or deleted is left with
  // none, and one that's renamed on the board gives up the name from its card.
  go_to(Step { atlas: next, tale: Tale {} })
}

// Whatever the page is still waiting for was about the atlas as it used to be.
fn drop_questions() {
  @proposal = none
  marking.stop()
}

fn fresh_variation() -> Int { Random.below(1_000_000_000) }

// A change is marked, and then it's either written or dropped.
fn mark_unsaved() { @pending = :change }

pub fn write() {
  // If another tab has saved, this calls `follow_other_tab`, which leaves nothing pending.
  @saved.read_again()
  if @is_unsaved { @saved.set(record_of(@atlas)) }
  @pending = :nothing
}

fn saved_atlas() -> Atlas { @saved.value?.restore() else opening_atlas() }

fn follow_other_tab() {
  if @is_pending { drop_pending() }
  start_over(saved_atlas())
}

// It was worked out from an atlas that's gone. The words that came with it go too, but not those
// that she typed below the chart.
fn drop_pending() {
  @pending = :nothing
  telling.forget_atlas_edits()

  // The notice stays, since she may be in the other tab for a long while yet. A toast would hide
  // the board's Save button.
  words = "Another tab changed the atlas while this one was busy, so your change here wasn’t made."
  if drafting.sitting is none {
    toasts.show(words, kind: :warning, duration: 0s)
  } else {
    drafting.say(words)
  }
}
