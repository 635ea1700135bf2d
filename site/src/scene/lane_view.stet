// The view from the rambler's eyes.
import ./camera { Camera }
import ./scenery { Prop, Scenery, SeenProp, sight_range }
import ./sprites { Sprite }

// `sign` draws the sign at a place, in centimetres, standing on its origin. The children lie on
// the ground.
pub view LaneView(
  eye: Camera,
  scenery: Scenery,
  traffic: Prop?,
  label: Str,
  sign: view(Int),
  children: view(),
) {
  live props = scenery.props_in_view(eye, traffic)

  <svg
    class="lane-view"
    viewBox="-500 -390 1000 620"
    preserveAspectRatio="xMidYMid slice"
    role="img"
    aria-label={label}
  >
    <Sky eye={eye}/>
    <Ground eye={eye} scenery={scenery}/>
    children()
    for prop in @props {
      <Placed prop={prop}>
        match prop.subject {
          :cutout(sprite) => <Cutout sprite={sprite}/>
          :sign(place) => sign(place)
        }
      </Placed>
    }
  </svg>
}

// Each is a bearing, a height in the picture, and a size.
const clouds = [
  (10.0, -320.0, 1.0), (55.0, -250.0, 0.6), (100.0, -340.0, 1.2), (150.0, -270.0, 0.8),
  (195.0, -330.0, 0.9), (240.0, -240.0, 0.6), (280.0, -310.0, 1.3), (325.0, -260.0, 0.7),
]

view Sky(eye: Camera) {
  <linearGradient id="sky" x2="0" y2="1">
    <stop stop-color="#6fb1dc"/>
    <stop offset="0.6" stop-color="#cfe6e8"/>
    <stop offset="1" stop-color="#f3efcf"/>
  </linearGradient>
  <rect x="-500" y="-390" width="1000" height="392" fill="url(#sky)"/>
  for i, (bearing, y, size) in clouds key i {
    if eye.skyline(bearing) is some(x) {
      <path
        class="cloud"
        transform="translate({x.to_fixed(1)} {y}) scale({size})"
        d="M-120 20q10 -26 44 -22q8 -36 48 -30q30 -28 62 4q36 -6 42 24q36 0 54 24Z"
      />
    }
  }
}

const far_hedge = "M-500 14V-28" + "a12 14 0 0 1 22 -4a11 12 0 0 1 18 4".repeat(25) + "V14Z"

view Ground(eye: Camera, scenery: Scenery) {
  live patches = scenery.patches_near(eye)

  <linearGradient id="grass" gradientUnits="userSpaceOnUse" x2="0" y2="200">
    <stop stop-color="#c2d3a0"/>
    <stop offset="0.3" stop-color="#86ac4e"/>
    <stop offset="1" stop-color="#6e9a3e"/>
  </linearGradient>
  <linearGradient id="road" gradientUnits="userSpaceOnUse" x2="0" y2="200">
    <stop stop-color="#e9e4c6"/>
    <stop offset="0.3" stop-color="#e2cd9c"/>
    <stop offset="1" stop-color="#d6bc86"/>
  </linearGradient>
  <rect x="-500" width="1000" height="230" fill="#41693a"/>

  // This stands in for the hedges that are too far off to draw.
  <path fill="#adc4a2" d={far_hedge}/>
  <path fill="url(#grass)" d={@patches.map(patch => eye.ground_path(patch.verge)).join("")}/>
  <path fill="url(#road)" d={@patches.map(patch => eye.ground_path(patch.road)).join("")}/>
  <path fill="url(#grass)" d={@patches.map(patch => eye.ground_path(patch.turf)).join("")}/>
}

view Placed(prop: SeenProp, children: view()) {
  live height = prop.scale / 100.0
  live width = if prop.is_mirrored { -@height } else { @height }

  // The haze goes up in steps, so that a cut-out isn't restyled on every frame.
  live haze = ((prop.range - 7.0) / sight_range * 20.0).to_int_clamped(0, 20) * 4

  <g
    transform="translate({prop.foot.text()}) scale({@width.to_fixed(4)} {@height.to_fixed(4)})"
    style.--haze="{@haze}%"
  >
    children()
  </g>
}

view Cutout(sprite: Sprite) {
  for i, layer in sprites.layers[Int(sprite)] key i {
    <path class="cutout" color={layer.colour} d={layer.path}/>
  }
}
