// An Atlas of New Heavens, which finds a storyteller's figures among the stars of a made-up sky.
import icons { Icon }
import widgets/shortcuts
import widgets/toasts
import widgets/tooltips
import ./panels/easel { Easel }
import ./panels/kit { Kit }
import ./panels/leaves { Leaves }
import ./panels/printout { Printout }
import ./panels/report { Report }
import ./panels/settings { Settings }
import ./panels/toolbar { Toolbar }
import ./sharing { Offer }
import ./telling

view Page() {
  var keys = shortcuts.Listener()

  <div
    class="desk dark {telling.tale.coloring.name}"
    on.keydown={if @keys.press(event, toolbar.commands) is some(tool) { toolbar.run(tool) }}
  >
    <header class="masthead">
      <h1><Icon name={icons.sparkles}/>"An Atlas of New Heavens"</h1>
      <Report/>
      <Toolbar/>
    </header>
    <main>
      <Easel/>
      <Leaves/>
      <Printout/>
    </main>
    <aside class="instruments" aria-label="Instruments"><Kit/><Settings/></aside>
    <toasts.ToastList/>
    <tooltips.Tooltips/>
    <Offer/>
  </div>
}
