// The two leaves below the chart.
import widgets/tabs
import ./constellation { Constellations }
import ./frontispiece { Frontispiece }
import ./star_index { StarIndex }

table Leaf | title: Str {
  tale     | "The tale"
  index    | "Star index"
}

pub view Leaves() {
  var open = Leaf.tale

  <section class="leaves">
    <tabs.Tabs
      id="leaves"
      aria-label="Leaves"
      items={Leaf.all}
      selected={@open}
      on.select={@open = value}
    >
      view label(leaf) { {leaf.title} }
    </tabs.Tabs>
    <tabs.Panel id="leaves">
      match @open {
        :tale => {
          <Frontispiece/>
          <Constellations/>
        }
        :index => <StarIndex/>
      }
    </tabs.Panel>
  </section>
}
