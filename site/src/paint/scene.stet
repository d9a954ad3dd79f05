import browser
import ../land/district { District, DistrictNumber }
import ../land/meadow { Meadow }
import ../rules/framing { Framing }
import ../rules/lens { Lens, figures }
import ./easel { Easel, Layout }
import ./ground
import ./palette { Palette }
import ./sky
import ./solids

// A district, with all that's needed to paint it.
pub data Scene { district: District, meadow: Meadow }

pub fn Scene.new(number: DistrictNumber) -> Scene {
  district = District(number)
  Scene { meadow: Meadow(district), district }
}

pub fn Scene.paint(self, pen: CanvasRenderingContext2D, layout: Layout, framing: Framing) {
  easel = Easel {
    pen,
    layout,
    lens: Lens(@district, framing),
    palette: Palette(framing.district, framing.years),
  }

  sky.paint(easel, framing.district, framing.years)
  ground.paint(easel, @meadow)
  for figure in reverse figures(@district, framing, layout.half_width()) {
    solids.paint(easel, @district.solids[figure.solid], figure)
  }
}
