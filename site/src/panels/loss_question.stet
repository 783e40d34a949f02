// The question that's asked before a change costs a lock, or deletes a figure of her own.
import widgets/dialog
import ../drafting
import ../rules/proposal { Proposal }
import ../telling
import ../wording { in_prose }
import ../workshop

// This isn't `dialog.confirm`, since its names have to follow another tab's.
pub view LossQuestion() {
  proposal = workshop.proposal else return
  is_deletion = proposal.deleted() is not none

  <dialog.AlertDialog
    class="confirm"
    aria-labelledby="loss-question"
    aria-describedby="loss-cost"
    on.close={workshop.decline()}
  >
    if proposal.deleted() is some(figure) {
      <h2 id="loss-question">"Delete {telling.name_of(figure)}?"</h2>
      <p id="loss-cost">
        "Its drawing, its name and its legend would go"
        if proposal.lost_locks.has(figure) { ", and so would its lock." } else { "." }
      </p>
    } else {
      <h2 id="loss-question">"Lose {proposal.lost_locks.size.with_noun("lock", "locks")}?"</h2>
      <p id="loss-cost">"{cause(proposal)} would unlock {names(proposal)}."</p>
    }
    <div class="confirm-buttons">
      <button on.click={workshop.decline()}>"Cancel"</button>
      <button class="danger" on.click={agree()}>
        if is_deletion { "Delete" } else { "Go ahead" }
      </button>
    </div>
  </dialog.AlertDialog>
}

fn cause(proposal: Proposal) -> Text {
  (before, after) = (proposal.before, proposal.after)
  if after.folio != before.folio { return "Redrawing it" }
  if after.chosen != before.chosen { return "Putting it away" }
  if after.limit != before.limit { return "A limit of {after.limit}%" }
  if after.sky.recipe.seed != before.sky.recipe.seed { return "A new seed" }
  "A density of {after.sky.recipe.density.with_commas()}"
}

fn names(proposal: Proposal) -> Text {
  in_prose(proposal.lost_locks.map(figure => telling.name_of(figure)))
}

// This is private, and app.stet lets nothing else agree.
fn agree() {
  workshop.agree()
  drafting.close_if_saved()
}
