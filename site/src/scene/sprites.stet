// The cut-outs that the scene is built from. Each is drawn in centimetres, standing on its origin.
import random { Rng }
import ../land/point { Point, along }

// `reach` is how many metres it spreads to each side.
pub table Sprite   | reach: F64 {
  hazel            | 2.0
  hawthorn         | 2.0
  holly            | 2.0
  dog_rose         | 2.0
  oak              | 4.6
  cow_parsley      | 0.6
  foxglove         | 0.5
  buttercups       | 0.5
  pebbles          | 0.4
  thatched_cottage | 3.6
  brick_cottage    | 3.2
  church           | 5.2
  cart             | 1.3
}

pub const hedges: List<Sprite> = [:hazel, :hawthorn, :hazel, :holly, :dog_rose]
pub const flowers: List<Sprite> = [:cow_parsley, :foxglove, :buttercups, :buttercups]

pub data Layer { colour: Literal, path: Text }

pub const layers: List<List<Layer>> = Sprite.all.map(sprite => paint(sprite))

fn paint(sprite: Sprite) -> List<Layer> {
  var rng = random.new(Int(sprite))
  match sprite {
    :hazel => bush(edit rng, ["#2c5530", "#437538", "#659743", "#9cc05e"])
    :hawthorn => bush(edit rng, ["#284e2f", "#3b6b39", "#588a45", "#f6f2dc"])
    :holly => bush(edit rng, ["#22472e", "#326139", "#4b7f46", "#7fae5c"])
    :dog_rose => bush(edit rng, ["#2e5630", "#4a7a36", "#739f42", "#f3b3bd"])
    :oak => oak(edit rng)
    :cow_parsley => clump(edit rng, 95.0, "#fbf8e8", Point { x: 13.0, y: 5.0 }, 9)
    :foxglove => clump(edit rng, 85.0, "#c86bb0", Point { x: 3.0, y: 22.0 }, 12)
    :buttercups => clump(edit rng, 36.0, "#f7d23e", Point { x: 9.0, y: 6.0 }, 2)
    :pebbles => [Layer { colour: "#b49b6c", path: dabs(edit rng, Point {}, 36.0, 3.0, 4, 2.6) }]
    :thatched_cottage => thatched_cottage
    :brick_cottage => brick_cottage
    :church => church
    :cart => cart
  }
}

// The shades go from the deepest shadow to the leaves or blossom that catch the light.
fn bush(edit rng: Rng, shades: [Literal]) -> List<Layer> {
  skirt = leafy(edit rng, Point { y: -75.0 }, 185.0, 85.0, 22)
  [
    Layer {
      colour: shades[0],
      path: skirt + leafy(edit rng, Point { y: -265.0 }, 180.0, 250.0, 34),
    },
    Layer {
      colour: shades[1],
      path: boughs(edit rng, Point { y: -265.0 }, 142.0, 205.0, 26, 44.0),
    },
    Layer {
      colour: shades[2],
      path: boughs(edit rng, Point { y: -335.0 }, 140.0, 150.0, 20, 23.0),
    },
    Layer { colour: shades[1], path: dabs(edit rng, Point { y: -110.0 }, 165.0, 90.0, 26, 7.0) },
    Layer { colour: shades[3], path: dabs(edit rng, Point { y: -300.0 }, 150.0, 190.0, 40, 4.6) },
  ]
}

fn oak(edit rng: Rng) -> List<Layer> {
  crown = Point { y: -860.0 }
  [
    Layer { colour: "#54432f", path: "M-55 0Q-28 -250 -45 -700H45Q28 -250 55 0Z" },
    Layer { colour: "#2f5a38", path: leafy(edit rng, crown, 420.0, 290.0, 30) },
    Layer { colour: "#457742", path: boughs(edit rng, crown, 300.0, 170.0, 13, 100.0) },
    Layer { colour: "#689a4d", path: boughs(edit rng, crown * 1.1, 260.0, 130.0, 10, 55.0) },
  ]
}

// Blades of grass, with a few taller stems that have flowers at their tips. `head` is how far a
// flower's petals spread, across and up.
fn clump(edit rng: Rng, height: F64, colour: Literal, head: Point, petals: Int) -> List<Layer> {
  var stems = "", heads = ""
  for i in 0..12 {
    is_flower = i % 3 == 0
    root = Point { x: rng.float() * 36.0 - 18.0 }
    length = if is_flower { height * (0.7 + rng.float() * 0.4) } else { 20.0 + rng.float() * 22.0 }
    tip = root + along(root.x * 1.2, length)
    stems.add("M{root.text()}h-2L{tip.text()}L{root.text()}h2L{tip.text()}Z")
    if is_flower { heads.add(dabs(edit rng, tip, head.x, head.y, petals, 3.2)) }
  }

  [Layer { colour: "#557f35", path: stems }, Layer { colour, path: heads }]
}

// An oval with a scalloped edge.
fn leafy(edit rng: Rng, centre: Point, across: F64, up: F64, lobes: Int) -> Text {
  var rim = List<Point>()
  for i in 0..lobes {
    spoke = along(360.0 * (F64(i) + rng.float() * 0.5) / F64(lobes), 0.93 + rng.float() * 0.12)
    rim.push(centre + Point { x: spoke.x * across, y: spoke.y * up })
  }

  var path = "M{rim[lobes - 1].text()}"
  for i, point in rim {
    radius = ((point - rim[(i + lobes - 1) % lobes]).length() * 0.58).to_fixed(0)
    path.add("A{radius} {radius} 0 0 1 {point.text()}")
  }

  path + "Z"
}

fn boughs(edit rng: Rng, centre: Point, across: F64, up: F64, count: Int, size: F64) -> Text {
  var path = ""
  for _ in 0..count {
    at = somewhere(edit rng, centre, across, up)
    path.add(leafy(edit rng, at, size, size * 0.72, 9))
  }

  path
}

fn dabs(edit rng: Rng, centre: Point, across: F64, up: F64, count: Int, size: F64) -> Text {
  var path = ""
  for _ in 0..count {
    at = somewhere(edit rng, centre, across, up)
    path.add("M{at.text()}a{size} {(size * 0.7).to_fixed(1)} {rng.between(-40, 40)} 1 1 0.1 0Z")
  }

  path
}

fn somewhere(edit rng: Rng, centre: Point, across: F64, up: F64) -> Point {
  spoke = along(rng.float() * 360.0, rng.float().sqrt())
  centre + Point { x: spoke.x * across, y: spoke.y * up }
}

const thatched_cottage: List<Layer> = [
  Layer { colour: "#a4553b", path: "M150 -420V-600H140V-620H220V-600H210V-420Z" },
  Layer { colour: "#f5ecd6", path: "M-300 0V-280H300V0Z" },
  Layer { colour: "#d9cbab", path: "M-300 -215V-280H300V-215Z" },
  Layer {
    colour: "#bd9750",
    path: "M-345 -235Q-320 -440 -235 -530H235Q320 -440 345 -235H80Q0 -310 -80 -235Z",
  },
  Layer {
    colour: "#97743a",
    path: "M-235 -530H235L275 -475q-55 40 -110 0q-55 40 -110 0q-55 40 -110 0q-55 40 -110 0q-55 40 -110 0Z",
  },
  Layer { colour: "#39617a", path: "M-45 0V-165Q0 -220 45 -165V0Z" },
  Layer {
    colour: "#3d4a4c",
    path: "M-230 -185h45v42h-45Zm53 0h45v42h-45Zm-53 50h45v42h-45Zm53 0h45v42h-45Z"
      + "M132 -185h45v42h-45Zm53 0h45v42h-45Zm-53 50h45v42h-45Zm53 0h45v42h-45Z",
  },
]

const brick_cottage: List<Layer> = [
  Layer { colour: "#b8674a", path: "M-260 0V-620H-200V-420H200V-620H260V0Z" },
  Layer { colour: "#5a6370", path: "M-290 -385L-250 -555H250L290 -385ZM-80 -200L0 -260L80 -200Z" },
  Layer {
    colour: "#f5ecd6",
    path: "M-205 -355h100v100h-100Zm310 0h100v100h-100ZM-205 -190h100v110h-100Zm310 0h100v110h-100Z"
      + "M-55 0V-200H55V0Z",
  },
  Layer {
    colour: "#3d4a4c",
    path: "M-196 -346h37v82h-37Zm45 0h37v82h-37Zm265 0h37v82h-37Zm45 0h37v82h-37Z"
      + "M-196 -181h37v92h-37Zm45 0h37v92h-37Zm265 0h37v92h-37Zm45 0h37v92h-37Z",
  },
  Layer { colour: "#2f5f45", path: "M-42 0V-188H42V0Z" },
]

const church: List<Layer> = [
  Layer { colour: "#c4b99f", path: "M-100 0V-400H500V0Z" },
  Layer {
    colour: "#6b6f78",
    path: "M-100 -390V-620H450L520 -390ZM-385 -830L-250 -1330L-115 -830Z",
  },
  Layer { colour: "#d6ccb3", path: "M-410 0V-880h55v45h45v-45h120v45h45v-45h55V0Z" },
  Layer {
    colour: "#4b4a4a",
    path: "M-310 0V-190Q-250 -300 -190 -190V0ZM-285 -660V-740Q-250 -800 -215 -740V-660Z"
      + "M20 -130V-270Q55 -340 90 -270V-130Zm160 0V-270Q215 -340 250 -270V-130Zm160 0V-270Q375 -340 410 -270V-130Z",
  },
  Layer { colour: "#39617a", path: "M-250 -480a55 55 0 1 1 0.1 0Z" },
  Layer { colour: "#f0d37a", path: "M-255 -578h10v38h30v10h-40Z" },
]

// From behind, with the horse's head beyond the carrier's shoulder.
const cart: List<Layer> = [
  Layer { colour: "#b9a06f", path: "M-125 0a125 11 0 1 0 0 -0.1Z" },
  Layer {
    colour: "#7b4b2a",
    path: "M-26 -8l-4 -90h18l-2 90ZM14 -8l-2 -90h18l-4 90Z"
      + "M8 -150q0 -60 22 -92l-2 -26l15 17l12 -1l12 -17l2 27q22 22 24 46q-10 14 -27 -2q-4 26 0 48Z",
  },
  Layer {
    colour: "#33241a",
    path: "M20 -150q-2 -66 26 -106q10 4 4 18q-16 36 -12 88ZM-92 -58H92v-11H-92Z",
  },
  Layer { colour: "#46698f", path: "M-68 -140q-4 -76 36 -80q42 2 38 80Z" },
  Layer { colour: "#e0ac86", path: "M-32 -214a17 19 0 1 1 0.1 0Z" },
  Layer {
    colour: "#d9b85c",
    path: "M-68 -236q6 -8 18 -9q0 -24 18 -24q18 0 18 24q12 1 18 9q-36 9 -72 0Z",
  },
  Layer { colour: "#c99c62", path: "M-74 -120v-52h56v52ZM22 -120q-10 -34 0 -68h46q10 34 0 68Z" },
  Layer {
    colour: "#efe3c4",
    path: "M-22 -120q-6 -34 14 -42l-5 -12h24l-5 12q22 8 16 42ZM-49 -120v-52h5v52Z",
  },
  Layer { colour: "#5d4630", path: "M18 -172h54v5H18ZM17 -146h56v5H17Z" },
  Layer { colour: "#2f5f45", path: "M-78 -66L-90 -134H90L78 -66Z" },
  Layer {
    colour: "#f0d37a",
    path: "M-76 -122H76v3H-76ZM-70 -80H70v3H-70ZM0 -113l18 13l-18 13l-18 -13Z",
  },
  Layer { colour: "#b5382c", path: "M-99 0a11 63 0 1 1 0.1 0ZM99 0a11 63 0 1 1 0.1 0Z" },
  Layer {
    colour: "#33241a",
    path: "M-99 0a4 63 0 1 1 0.1 0ZM99 0a4 63 0 1 1 0.1 0ZM-117 -57v-13h14v13ZM103 -57v-13h14v13Z",
  },
]
