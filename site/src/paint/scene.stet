import browser
import ../land/district { District, DistrictNumber }
import ../land/meadow { Meadow }
import ../rules/framing { Framing, radians }
import ../rules/lens { Lens, figures }
import ../rules/walk { trailhead }
import ./easel { Easel, Layout }
import ./ground
import ./palette { Palette }
import ./sky
import ./solids

// A district, with all that's needed to paint it.
pub data Scene { district: District, meadow: Meadow, sun_bearing: F64 }

pub fn Scene.new(number: DistrictNumber) -> Scene {
  district = District(number)

  // She arrives with the sun over her shoulder.
  sun_bearing = radians(trailhead(district).pan) + 2.3
  Scene { meadow: Meadow(district), sun_bearing, district }
}

pub fn Scene.paint(self, pen: CanvasRenderingContext2D, layout: Layout, framing: Framing) {
  easel = Easel {
    pen,
    layout,
    lens: Lens(@district, framing),
    palette: Palette(framing.district, framing.years),
    sun_bearing: @sun_bearing,
  }

  sky.paint(easel, framing.district, framing.years)
  ground.paint(easel, @meadow)
  for figure in reverse figures(@district, framing, layout.half_width()) {
    solids.paint(easel, @district.solids[figure.solid], figure)
  }
}
