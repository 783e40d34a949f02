// The rings that single a star out for a while.
import ../drawing/labels { width_in_ems }
import ../drawing/paths { coordinates, spokes }
import ../marking { Wait }
import ../rules/catalog { Entry }
import ../rules/index { designation }
import ../rules/star { Hemisphere }
import ../workshop

// Marks the key star that she's choosing another for, and shows which one her last click meant.
pub view MarkedStar(wait: Wait, hemisphere: Hemisphere) {
  if wait.marked.hemisphere() == hemisphere {
    <g class="marked" transform="translate({coordinates(wait.marked.point())})">
      <circle r="18"/>
      <path d={spokes(18.0, 32.0, 90)}/>
    </g>
  }
  if wait.tried is some(star) and star.hemisphere() == hemisphere {
    <circle class="tried" r="14" transform="translate({coordinates(star.point())})"/>
  }
}

// Rings the star that was asked for in the index.
pub view SpotlitStar(entry: Entry) {
  at = entry.star.point()
  name = designation(entry, workshop.folio)

  // A long Latin name is drawn toward the pole, or it would run off the plate.
  room = max(0.0, 550.0 - 10.0 * width_in_ems(name))

  <g id="spotlit" class="pointer" transform="translate({at.x.round_to(1)} {at.y.round_to(1)})">
    <circle class="ripple" r="22"/>
    <circle r="22"/>
    <text x={(at.x.clamp(-room, room) - at.x).round()} y={if at.y > 0.0 { -34 } else { 54 }}>
      {name}
    </text>
  </g>
}
