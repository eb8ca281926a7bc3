// The skeletons of unhatched dinosaurs, each curled up to fit the egg. They stand upright, facing
// negative x, and are measured in cells.
import random { Rng }
import vectors { Vec3, vec3 }

pub table Species | title: Str {
  hunter          | "Tyrannosaurus"
  horned          | "Triceratops"
  long_necked     | "Diplodocus"
}

// A ball of bone.
pub data Bead { center: Vec3<F64>, radius: F64 }

// A bone, as a string of beads that overlap.
pub data Shape { name: Text, beads: List<Bead>, can_crack: Bool }

// A point on the line through a bone, as x, y, z and the bone's radius there.
type Knot = (F64, F64, F64, F64)

data Plan { name: Text, knots: List<Knot>, can_crack: Bool = false }

pub const crack_count = 3

// How far a knot may stray from its plan along each axis, so that no two skeletons are the same.
const max_stray = 0.4
const beads_per_cell = 4.0

// The bones of one dinosaur, of which a few have cracked in two.
pub fn skeleton(species: Species, edit rng: Rng) -> List<Shape> {
  whole = (front_of(species) + trunk()).map(plan => shape_of(plan, edit rng))
  cracked = rng.sample(whole.filter(shape => shape.can_crack).map(shape => shape.name), crack_count)
  whole.flat_map(shape => if cracked.has(shape.name) { crack(shape, edit rng) } else { [shape] })
}

fn trunk() -> List<Plan> {
  var plans: List<Plan> = [
    Plan {
      name: "back",
      knots: [(-5, -11.5, 0, 1.2), (1, -13.5, 0, 1.4), (7, -13, 0, 1.4), (12, -10.5, 0, 1.3)],
      can_crack: true,
    },
    Plan { name: "hips", knots: [(10, -5, -3.5, 1.6), (12, -6, 0, 1.3), (10, -5, 3.5, 1.6)] },
    Plan {
      name: "tail",
      knots: [
        (15.5, -8.5, 0, 1.4),
        (20.5, -4, 0, 1.3),
        (22.5, 2, 0, 1.2),
        (19.5, 8.5, 0, 1.1),
        (12, 13.5, 0, 1),
        (4, 15.5, 0, 0.9),
        (-5, 15, 0, 0.9),
      ],
      can_crack: true,
    },
  ]
  plans += pair("thigh", [(12, -1, 6, 1.6), (8, 1.5, 6.5, 1), (3, 4, 7, 1.4)], can_crack: true)
  plans += pair(
    "shin",
    [(4, 7.5, 6, 1.2), (15, 5.5, 5, 1), (12, 9, 4.5, 0.9), (6, 11.5, 4, 0.9)],
    can_crack: true,
  )
  for index, x in [-4.0, 0.5, 5.0] {
    plans += pair("rib {index + 1}", [
      (x, -10.5, 3.5, 0.9),
      (x, -8, 7, 0.9),
      (x - 0.7, -4.5, 8, 0.9),
      (x - 2, -1.5, 6.5, 0.9),
    ])
  }

  plans
}

// The head, the neck and the arms, which tell the species apart. A skull's line loops around its
// eye.
fn front_of(species: Species) -> List<Plan> {
  match species {
    :hunter => [
      Plan {
        name: "skull",
        knots: [
          (-18, -6.5, 0, 1.1),
          (-17, -2, 0, 1),
          (-12.5, -3, 0, 1.2),
          (-12.5, -7, 0, 1.3),
          (-16, -8.5, 0, 1.2),
          (-20, -5, 0, 1.3),
          (-23.5, 1, 0, 1.4),
          (-21, 1, 0, 1.1),
          (-17, -2, 0, 1),
        ],
      },
      Plan { name: "jaw", knots: [(-12, 0.5, 0, 1.4), (-15, 4, 0, 1.1), (-20, 7, 0, 0.9)] },
      Plan { name: "neck", knots: [(-8, -10, 0, 1.2), (-10, -12, 0, 1.2), (-13.5, -12, 0, 1.1)] },
    ] + pair("arm", [(-8, -4, 4.5, 1.1), (-7, 2, 5, 0.9), (-10, 5, 4, 0.9)])
    :horned => [
      Plan {
        name: "skull",
        knots: [
          (-20, -4.5, 0, 0.9),
          (-17, -1, 0, 1.2),
          (-13, -2, 0, 1.4),
          (-12, 2, 0, 1.3),
          (-16, 4, 0, 1.2),
          (-21, 6, 0, 1.2),
          (-20.5, 2.5, 0, 1.4),
          (-23.5, 0, 0, 0.9),
          (-20.5, 2.5, 0, 1.4),
          (-17, -1, 0, 1.2),
        ],
      },
      Plan {
        name: "frill",
        knots: [
          (-13, -5.5, -4, 1.2),
          (-13, -10, -4, 1.2),
          (-13, -12.5, 0, 1.2),
          (-13, -10, 4, 1.2),
          (-13, -5.5, 4, 1.2),
        ],
      },
      Plan { name: "jaw", knots: [(-12, 6, 0, 1.3), (-17.5, 9, 0, 0.9)] },
      Plan { name: "neck", knots: [(-7.5, -9, 0, 1.2), (-9.5, -4.5, 0, 1.2)] },
    ] + pair("arm", [(-8.5, -2, 5, 1.4), (-4, 5, 5.5, 1.1), (-9, 10, 4, 1)], can_crack: true)
    :long_necked => [
      Plan { name: "skull", knots: [(-15.5, 8, 0, 2.2), (-13, 10, 0, 1.8), (-9.5, 11.5, 0, 1.1)] },
      Plan {
        name: "neck",
        knots: [
          (-8, -11.5, 0, 1.3),
          (-13, -11.5, 0, 1.2),
          (-18.5, -8, 0, 1.1),
          (-22, -2.5, 0, 1),
          (-21.5, 2.5, 0, 1),
          (-19.5, 5, 0, 1),
        ],
        can_crack: true,
      },
    ] + pair("arm", [(-9, -6, 4.5, 1.4), (-7, 2, 5.5, 1.1), (-14, 1.5, 4, 1)], can_crack: true)
  }
}

// A bone on each side of the body, from the knots of the right one.
fn pair(name: Str, knots: [Knot], can_crack: Bool = false) -> List<Plan> {
  [
    Plan {
      name: "left {name}",
      knots: knots.map(((x, y, z, radius)) => (x, y, -z, radius)),
      can_crack,
    },
    Plan { name: "right {name}", knots: copy knots, can_crack },
  ]
}

fn shape_of(plan: Plan, edit rng: Rng) -> Shape {
  knots = plan.knots.map(((x, y, z, radius)) => {
    stray = vec3(rng.float(), rng.float(), rng.float()).map(part => (2.0 * part - 1.0) * max_stray)
    Bead { center: vec3(x, y, z) + stray, radius }
  })

  var beads = List<Bead>()
  for index in 1..knots.size {
    (from, to) = (knots[index - 1], knots[index])
    count = ((to.center - from.center).length() * beads_per_cell).to_int(1, 1000)
      else panic("two knots coincide")
    for step in 0..=count {
      part = F64(step) / F64(count)
      beads.push(Bead {
        center: from.center.mix(to.center, part),
        radius: from.radius + (to.radius - from.radius) * part,
      })
    }
  }

  Shape { name: plan.name, beads, can_crack: plan.can_crack }
}

// Splits a bone near its middle. The gap opens when the pieces are laid in the block.
fn crack(shape: Shape, edit rng: Rng) -> List<Shape> {
  at = shape.beads.size * rng.between(35, 50) / 100
  [
    Shape { ..shape, name: "{shape.name} a", beads: copy shape.beads[..at] },
    Shape { ..shape, name: "{shape.name} b", beads: copy shape.beads[at..] },
  ]
}

test "each piece has a name of its own, and three bones have cracked" (
  species: Species,
  seed: u32,
) {
  var rng = random.new(seed)
  names = skeleton(species, edit rng).map(shape => shape.name)
  expect Set.of(names).size == names.size
  expect names.count(name => name.ends_with(" a")) == 3
  expect names.count(name => name.ends_with(" b")) == 3
}
