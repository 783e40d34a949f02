// An Atlas of New Heavens, which finds a storyteller's figures among the stars of a made-up sky.
import icons { Icon }
import extra/zoomable { Zoomable }
import ./chart/plate { Plate }
import ./panels/kit { Kit }
import ./panels/report { Report }
import ./workshop

view Page() {
  <div class="desk dark">
    <header class="masthead">
      <h1><Icon name={icons.sparkles}/>"An Atlas of New Heavens"</h1>
      <Report/>
      <Toolbar/>
    </header>
    <main>
      <div class="easel"><Zoomable label="Star chart"><Plate/></Zoomable></div>
    </main>
    <aside class="instruments" aria-label="Instruments"><Kit/></aside>
  </div>
}

view Toolbar() {
  <div class="toolbar">
    <button
      class="primary"
      disabled={workshop.unlocked.is_empty()}
      on.click={workshop.search_again(workshop.unlocked)}
    >
      <Icon name={icons.telescope}/>"Search again"
    </button>
  </div>
}
