// The whole engraved sheet. The style sheet lays it out, with the hemispheres side by side, or on a
// narrow screen one above the other. So it has a backdrop and a frame for each of those shapes.
import ../kit/ornaments
import ../marking
import ../rules/star { chart_radius }
import ./hemisphere { HemisphereChart }
import ./ornament { Backdrop, Cartouche, Frame, MagnitudeKey, Ornament }

pub view Plate() {
  <svg
    class="plate"
    class.waiting={marking.wait is not none}
    viewBox="0 0 2140 1340"
    preserveAspectRatio="xMinYMin meet"
    role="group"
    aria-label="The two hemispheres"
  >
    <clipPath id="inside-rim"><circle r={chart_radius}/></clipPath>
    <g class="sheet" role="presentation" on.click={marking.takes(event)}>
      <Backdrop class="when-wide" width={2140} height={1340}/>
      <Backdrop class="when-tall" width={1130} height={2760}/>
      <Heavens/>
      <Frame class="when-wide" width={2140} height={1340}/>
      <Frame class="when-tall" width={1130} height={2760}/>
      <HemisphereChart hemisphere={:north}/>
      <HemisphereChart hemisphere={:south}/>
      <Cartouche/>
      <MagnitudeKey/>
    </g>
  </svg>
}

// The sun, the moon and the winds, among their clouds.
view Heavens() {
  for side in [Side.left, Side.right] {
    <g class="side-{side.name}">
      <Ornament class="high-clouds" sketch={ornaments.clouds} scale={5.0}/>
      <Ornament class="low-clouds" sketch={ornaments.clouds} scale={4.0}/>
      <Ornament class="wind" sketch={ornaments.wind} scale={2.0}/>
      <Ornament class="middle-clouds" sketch={ornaments.clouds} scale={4.4}/>
    </g>
  }
  <Ornament class="sun" sketch={ornaments.sun} scale={2.5}/>
  <Ornament class="moon" sketch={ornaments.moon} scale={2.3}/>
}

type Side = left | right
