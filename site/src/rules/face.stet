// What counts as a face. An outline is read from the forehead down, as a list of how far it sticks
// out, and nothing here knows what rock it came from.
import ./outline { Reach }

// With fewer scan lines than this from brow to chin, the camera can't make out the lips.
pub const shortest_face = 20

// Positions along an outline. A face that has only one lip has the same position for its upper lip,
// its mouth and its lower lip.
pub data Face {
  brow: Size,
  bridge: Size,
  nose: Size,
  under_nose: Size,
  upper_lip: Size,
  mouth: Size,
  lower_lip: Size,
  crease: Size,
  chin: Size,
}

pub fn Face.length(self) -> Int { @chin - @brow }

// Brow, nose, lips and chin come in that order, and each stands out from the hollows beside it.
pub spec fn is_face(reaches: [Reach], face: Face) -> Bool {
  face.brow < face.bridge < face.nose < face.under_nose < face.upper_lip
    and face.upper_lip <= face.mouth <= face.lower_lip
    and face.lower_lip < face.crease < face.chin < reaches.size
    and reaches[face.bridge] < min(reaches[face.brow], reaches[face.nose])
    and reaches[face.under_nose] < min(reaches[face.nose], reaches[face.upper_lip])
    and reaches[face.crease] < min(reaches[face.lower_lip], reaches[face.chin])
}

// Every way to read some of the outline's bumps as a face. A few stray bumps may come between two
// features, since rock is rough.
pub fn faces_in(reaches: [Reach]) -> List<Face> {
  claim every face in result {
    is_face(reaches, face) and face.chin - face.brow >= shortest_face
  }

  var faces = List<Face>()
  for features in choices(bumps_in(reaches)) {
    if face_at(reaches, features) is some(face) { faces.push(face) }
  }

  faces
}

data Features { brow: Size, nose: Size, upper_lip: Size, lower_lip: Size, chin: Size }

// The points where the outline stops coming out and starts going back in. A flat top counts once.
fn bumps_in(reaches: [Reach]) -> List<Size> {
  var bumps = List<Size>()
  var top: Size? = none
  for at in 1..reaches.size {
    if reaches[at] > reaches[at - 1] { top = at }
    if reaches[at] < reaches[at - 1] and top.take() is some(bump) { bumps.push(bump) }
  }

  bumps
}

fn choices(bumps: [Size]) -> List<Features> {
  var all = List<Features>()
  for n, nose in bumps {
    for brow in bumps[max(n - 3, 0)..n] {
      for upper in n + 1..min(n + 3, bumps.size) {
        for lower in upper..min(upper + 2, bumps.size) {
          for chin in bumps[lower + 1..min(lower + 3, bumps.size)] {
            all.push(Features {
              brow,
              nose,
              upper_lip: bumps[upper],
              lower_lip: bumps[lower],
              chin,
            })
          }
        }
      }
    }
  }

  all
}

fn face_at(reaches: [Reach], features: Features) -> Face? {
  claim if result is some(face) {
    is_face(reaches, face) and face.chin - face.brow >= shortest_face
  }

  Features { brow, nose, upper_lip, lower_lip, chin } = features
  if chin - brow < shortest_face { return none }
  bridge = try hollow_between(reaches, brow, nose)
  under_nose = try hollow_between(reaches, nose, upper_lip)
  crease = try hollow_between(reaches, lower_lip, chin)
  mouth = if upper_lip == lower_lip {
    upper_lip
  } else {
    try hollow_between(reaches, upper_lip, lower_lip)
  }

  Face { brow, bridge, nose, under_nose, upper_lip, mouth, lower_lip, crease, chin }
}

// The deepest point between two bumps, if it's deeper than both.
fn hollow_between(reaches: [Reach], above: Size, below: Size) -> Size? {
  claim if result is some(at) {
    above < at < below < reaches.size and reaches[at] < min(reaches[above], reaches[below])
  }

  var deepest = above
  for at in above..below {
    if reaches[at] < reaches[deepest] { deepest = at }
  }

  if reaches[deepest] < min(reaches[above], reaches[below]) { deepest } else { none }
}
