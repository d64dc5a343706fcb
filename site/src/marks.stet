// The marks that a flourish has to meet: ink spots, and the seal.
import ./outline
import ./plane { Point }
import ./puzzle { seal_radius, spot_radius }
import ./spot { SpotState }

pub view InkSpot(at: Point, state: SpotState) {
  seed = at.x + at.y

  <g
    class="spot"
    class.circled={state is :circled(_)}
    class.smudged={state is :smudged(_)}
    transform="translate({at.x} {at.y})"
  >
    <circle class="halo" r={spot_radius + 7}/>
    <path d={outline.blob(F64(spot_radius), 0.09, seed)}/>
    <g transform="rotate({seed * 47 % 360})">
      <circle cx="12" cy="2" r="1.6"/>
      <circle cx="-8" cy="-9" r="1.1"/>
    </g>
  </g>
}

pub view Seal(at: Point, is_reached: Bool) {
  <g class="seal" class.reached={is_reached} transform="translate({at.x} {at.y})">
    <circle class="target" r={seal_radius}/>
    <Rosette/>
  </g>
}

pub view Wax(at: Point) {
  <g class="wax" transform="translate({at.x} {at.y})">
    <g class="pressed">
      <path d={outline.blob(F64(seal_radius + 4), 0.04, at.x)}/>
      <circle class="well" r={seal_radius - 5}/>
      <Rosette/>
    </g>
  </g>
}

view Rosette() {
  <g class="rosette">
    for petal in 0..6 { <circle cx="8" r="8" transform="rotate({petal * 60})"/> }
  </g>
}
