// Sending an atlas to a friend. All of it is in the link, after the #, so no server sees it.
import browser
import router
import widgets/dialog
import widgets/toasts
import ./rules/parcel { Parcel, unpack }
import ./rules/record { record_of }
import ./telling
import ./wording { in_prose }
import ./workshop

pub action copy_link() {
  skip if running

  here = window.location.href.cut('#').0
  if await Clipboard.write("{here}#{own_parcel().pack()}") {
    toasts.show("Copied a link that holds this whole atlas.", kind: :success)
  } else {
    toasts.show("This browser wouldn’t copy the link.", kind: :error)
  }
}

fn own_parcel() -> Parcel {
  Parcel { record: record_of(workshop.atlas), tale: telling.tale }
}

// An atlas from a link, which is waiting for a yes or a no.
var offered: Parcel? = none

task open_link {
  restart on router.fragment()

  if router.fragment().is_empty() { return }
  match unpack(router.fragment()) {
    some(parcel) => receive(parcel)
    none => toasts.show("That link is damaged, or was cut short.", kind: :error)
  }

  // Otherwise a reload would offer the atlas again, over whatever has been done to it since.
  router.replace("#")
}

fn receive(parcel: Parcel) {
  // Taking over the atlas that's already open would only cost her its Undo.
  if parcel == own_parcel() { return }
  if workshop.has_saved or telling.has_saved { @offered = parcel } else { accept(parcel) }
}

fn accept(parcel: Parcel) {
  workshop.take_over(parcel.record)
  telling.take_over(parcel.tale)
  @offered = none
}

// This isn't `dialog.confirm`, which takes a link that's pasted into an open tab for a refusal.
pub view Offer() {
  parcel = @offered else return
  lost = workshop.folio.missing_from(parcel.record.folio).map(figure => telling.name_of(figure))

  <dialog.AlertDialog class="confirm" aria-labelledby="offer" on.close={@offered = none}>
    <h2 id="offer">"Open “{parcel.tale.shown_title()}”?"</h2>
    <p>
      "It will take the place of your own atlas, with its names and legends. "
      if not lost.is_empty() {
        <strong>
          if lost.size == 1 { "Your drawing of " } else { "Your drawings of " }
          "{in_prose(lost)} will be lost for good. "
        </strong>
      }
      "To keep yours, cancel and copy a link to it first."
    </p>
    <div class="confirm-buttons">
      <button on.click={@offered = none}>"Cancel"</button>
      <button class="danger" on.click={accept(parcel)}>"Replace mine"</button>
    </div>
  </dialog.AlertDialog>
}
