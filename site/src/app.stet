// An Atlas of New Heavens, which finds a storyteller's figures among the stars of a made-up sky.
import icons { Icon }
import widgets/dialog
import widgets/shortcuts
import widgets/toasts
import widgets/tooltips
import ./keeping
import ./marking
import ./panels/board { Board }
import ./panels/easel { Easel }
import ./panels/kit { Kit }
import ./panels/leaves { Leaves }
import ./panels/loss_question { LossQuestion }
import ./panels/printout { Printout }
import ./panels/report { Report }
import ./panels/settings { Settings }
import ./panels/toolbar { Toolbar }
import ./rules/atlas { Atlas }
import ./rules/sky { Sky }
import ./sharing { Offer }
import ./telling
import ./workshop

// These cover every handler, even one that's added later. No method of a Sky or an Atlas changes a
// star, so new stars come only from the settings, a link or what was saved. Only the settings may
// ask for a new sky or limit. Only a figure's own controls may open its lock, and only the
// question's own button may agree to lose one.
claim never uses Sky.new except [workshop.resettle, workshop.take_over, workshop.saved_atlas]
claim never uses Atlas.new except [workshop.resettle, workshop.take_over, workshop.saved_atlas]
claim never uses workshop.resettle except [settings.change_sky, settings.change_limit]
claim never uses workshop.agree except [loss_question.agree]
claim never uses workshop.take_over except [sharing.accept]

claim never uses Atlas.unlock except [
  workshop.toggle_lock,
  workshop.toggle_chosen,
  workshop.save_drawing,
  workshop.ask_to_delete,
]

// Her drawings change only by being saved or deleted, and a step is put in place only by these.
claim never uses Atlas.draw except [workshop.save_drawing]
claim never uses Atlas.redraw except [workshop.save_drawing]
claim never uses Atlas.erase except [workshop.ask_to_delete]
claim never uses workshop.go_to except [workshop.change_to, workshop.undo, workshop.redo]

// A key point leaves the rest of its figure only when she chooses a star for it.
claim never uses Atlas.move_key except [workshop.choose_star]
claim never uses workshop.choose_star except [marking.settle]

// A change has to be proposed, unless it's a search or the press of a padlock.
claim never uses workshop.change_to except [
  workshop.propose,
  workshop.agree,
  workshop.search_again,
  workshop.toggle_lock,
]

// Nothing is written until the tab has caught up with the others, or is being left.
claim never uses Storage.set except [keeping.write]
claim never uses keeping.write except [keeping.catch_up, keeping.write_before_leaving]

view Page() {
  var keys = shortcuts.Listener()

  <div
    class="desk dark {telling.tale.coloring.name}"
    on.keydown={if @keys.press(event, toolbar.commands) is some(tool) { toolbar.run(tool) }}
  >
    <header class="masthead">
      <h1><Icon name={icons.sparkles}/>"An Atlas of New Heavens"</h1>
      <Report/>
      <Toolbar/>
    </header>
    <main>
      <Easel/>
      <Leaves/>
      <Printout/>
    </main>
    <aside class="instruments" aria-label="Instruments"><Kit/><Settings/></aside>
    <toasts.ToastList/>
    <tooltips.Tooltips/>
    <Board/>
    <dialog.ConfirmDialog/>
    <LossQuestion/>
    <Offer/>
  </div>
}
