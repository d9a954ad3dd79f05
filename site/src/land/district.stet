// A whole district, which follows from its number.
import math { pi, tau }
import random { Rng }
import ./chance { between }
import ./place_names
import ./shapes { crag_radius, pine_radius }
import ./solid { Solid }
import ./trail { Pace, Spot, Trail, bearing_of, paces, toward }

// There are as many districts as there are names for them.
pub const district_count = 77
pub type DistrictNumber = Int where 1 <= it <= district_count

const crag_count = 12

// A crag's `lookout` is where the trail comes closest to it, which is seldom its best side.
pub data Crag { name: Text, foot: Spot, height: F64, lookout: Pace }

// The solids begin with those of the crags, in the same order.
pub data District {
  number: DistrictNumber,
  trail: Trail,
  trailhead: Pace,
  crags: List<Crag>,
  solids: List<Solid>,
}

pub fn District.new(number: DistrictNumber) -> District uses nothing {
  claim result.number == number

  var rng = random.new(number)
  var district = District { number, trail: Trail(edit rng), trailhead: 0, crags: [], solids: [] }
  path = district.trail.spots(300)
  district.raise_crags(edit rng, path)
  for _ in 0..26 { district.plant_copse(edit rng, path) }
  district
}

fn District.raise_crags(edit self, edit rng: Rng, path: [Spot]) {
  stems = place_names.crag_stems(edit rng)
  while @crags.size < crag_count {
    // Each crag is placed to be seen from a bend in its own stretch of the trail.
    index = @crags.size
    bend = (index * paces / crag_count + rng.below(paces / 5)) % paces
    sightline = rng.float() * tau
    foot = @trail.spot(bend) + toward(sightline) * between(edit rng, 85.0, 115.0)
    if not @has_room(foot, crag_radius + 8.0) or is_near(path, foot, 62.0) { continue }
    (heading, is_favored) = (
      sightline + (if rng.chance(0.5) { pi } else { -pi }) / 2.0,
      index % 3 == 0 or rng.chance(0.25),
    )
    solid = if index is 3 | 7 | 9 {
      shapes.ridge(edit rng, foot, heading, is_favored)
    } else {
      shapes.tor(edit rng, foot, heading, is_favored)
    }

    @crags.push(Crag {
      name: place_names.crag(edit rng, stems[index], solid.kind),
      foot,
      height: solid.today.max_by(corner => corner.z)?.z else panic("a crag has corners"),
      lookout: @trail.nearest(foot),
    })

    @solids.push(solid)
    if index == 0 { @trailhead = bend }
  }
}

// The woods wander: some copses stand only today, and some have yet to grow. None spoils the
// view from the trailhead.
fn District.plant_copse(edit self, edit rng: Rng, path: [Spot]) {
  middle = toward(rng.float() * tau) * between(edit rng, 20.0, 340.0)
  if (middle - @trail.spot(@trailhead)).length() < 90.0 { return }
  (today, later) = [(1.0, 0.0), (0.0, 1.0), (1.0, 0.7)][rng.below(3)]
  for _ in 0..14 {
    foot = middle + toward(rng.float() * tau) * between(edit rng, 0.0, 24.0)
    height = between(edit rng, 8.0, 15.0)
    if @has_room(foot, pine_radius) and not is_near(path, foot, 30.0) {
      @solids.push(shapes.pine(edit rng, foot, today * height, later * height))
    }
  }
}

pub fn District.without_pines(self) -> District {
  District {
    number: @number,
    trail: @trail,
    trailhead: @trailhead,
    crags: @crags,
    solids: @solids.filter(solid => solid.kind != :pine),
  }
}

pub fn District.has_room(self, spot: Spot, radius: F64) -> Bool {
  @solids.all(solid => (solid.foot - spot).length() > solid.radius + radius)
}

pub fn is_near(path: [Spot], spot: Spot, distance: F64) -> Bool {
  path.any(step => (step - spot).length_squared() < distance * distance)
}
