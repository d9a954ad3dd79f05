// What lies on the ground. It's all below the hiker's eye, and is painted before the crags, so it
// never hides an outline.
import math { tau }
import random { Rng }
import ./chance { between }
import ./district { District, is_near }
import ./trail { Spot, paces, toward }

pub type Cover = heather | rushes | turf | tarn
pub type Thing = tuft | flowers | boulder | sheep

// The points of a patch's edge are measured from its middle.
pub data Patch { cover: Cover, middle: Spot, radius: F64, edge: List<Spot> }
pub data Prop { thing: Thing, spot: Spot, size: F64 }
pub data Meadow { path: List<Spot>, patches: List<Patch>, props: List<Prop> }

pub fn Meadow.new(district: District) -> Meadow {
  var rng = random.stream(district.number, 1)
  var meadow = Meadow { path: district.trail.spots(600), patches: [], props: [] }
  for i in 0..700 {
    (middle, radius) =
      (beside_trail(edit rng, district, 110.0), between(edit rng, 1.2, 4.2).powi(2))
    cover = if i >= 685 { Cover.tarn } else { Cover.all[i % 3] }
    if not is_near(meadow.path, middle, radius + 1.5) {
      meadow.patches.push(Patch { cover, middle, radius, edge: ragged_edge(edit rng, radius) })
    }
  }

  for (thing, count, reach) in [
    (Thing.tuft, 2200, 34.0),
    (:flowers, 700, 34.0),
    (:boulder, 420, 70.0),
    (:sheep, 40, 60.0),
  ] {
    for _ in 0..count {
      spot = beside_trail(edit rng, district, reach)
      if not is_near(meadow.path, spot, 2.6) {
        meadow.props.push(Prop { thing, spot, size: between(edit rng, 0.5, 1.3) })
      }
    }
  }

  meadow
}

fn beside_trail(edit rng: Rng, district: District, reach: F64) -> Spot {
  district.trail.spot(rng.below(paces)) + toward(rng.float() * tau) * (reach * rng.float().sqrt())
}

fn ragged_edge(edit rng: Rng, radius: F64) -> List<Spot> {
  phase = rng.float() * tau
  List.filled_by(20, i => {
    angle = F64(i) * tau / 20.0
    toward(angle)
      * (radius * (0.75 + 0.15 * (2.0 * angle + phase).sin() + 0.1 * (5.0 * angle - phase).sin()))
  })
}
