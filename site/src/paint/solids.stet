// Crags and pines, as flat facets that are painted from the back to the front.
import browser
import vectors { Vec3 }
import ../land/solid { Corner, Solid }
import ../land/trail { toward }
import ../rules/lens { Figure, Point, eye_height }
import ./easel { Easel }
import ./palette { Color, Palette, css }

pub fn paint(easel: Easel, solid: Solid, figure: Figure) {
  Easel { pen, palette, .. } = easel
  Figure { corners, points, .. } = figure
  eye = Vec3.of(easel.lens.eye - solid.foot, eye_height)
  to_sun = Vec3.of(toward(easel.sun_bearing) * 0.85, 0.52)
  overlap = 0.45 / easel.layout.frame
  for first in facing(easel, solid, figure, eye) {
    (a, b, c, d) = solid.facet(first)
    normal = (corners[d] - corners[b]).cross(corners[c] - corners[a]).normalize_or_zero()
    color = lit(palette, surface(palette, solid, first, corners[a].z, normal), normal, to_sun)
    pen.fill_style = css(palette.hazed(color, eye.length()))
    easel.polygon(swollen(points[a], points[b], points[c], points[d], overlap))
  }
}

// Facets overlap a little, or the sky would show through their seams. That's cheaper than a stroke.
fn swollen(a: Point, b: Point, c: Point, d: Point, overlap: F64) -> [Point; 4] {
  along = (b + c - a - d).normalize_or_zero() * overlap
  up = (c + d - a - b).normalize_or_zero() * overlap
  [a - along - up, b + along - up, c + along + up, d - along + up]
}

// The facets that are on the canvas and turned toward the eye, furthest first.
fn facing(easel: Easel, solid: Solid, figure: Figure, eye: Corner) -> List<Int> {
  Figure { corners, points, .. } = figure
  top_left = easel.layout.point(0.0, 0.0)
  bottom_right = easel.layout.point(easel.layout.width, easel.layout.height)
  var found = List<(F64, Int)>()
  for first in 0..solid.facet_count() {
    (a, b, c, d) = solid.facet(first)
    low = points[a].min(points[b]).min(points[c]).min(points[d])
    high = points[a].max(points[b]).max(points[c]).max(points[d])
    if high.x < top_left.x
        or high.y < top_left.y
        or low.x > bottom_right.x
        or low.y > bottom_right.y {
      continue
    }

    // A facet may be twisted, and shows if either half of it does.
    across = points[c] - points[a]
    if across.cross(points[b] - points[a]) < 0.0 or across.cross(points[d] - points[a]) > 0.0 {
      found.push((-(corners[a].mix(corners[c], 0.5) - eye).length(), first))
    }
  }

  found.sort_by(it => it.0)
  found.map(it => it.1)
}

// Grass takes hold on rock that's low down and nearly level.
fn surface(palette: Palette, solid: Solid, facet: Int, height: F64, normal: Corner) -> Color {
  tint = solid.tints[facet]
  if solid.kind == :pine {
    return if facet < solid.sides {
      palette.shade
    } else {
      palette.needles.mix(palette.grass, 0.2 + 0.2 * tint)
    }
  }

  stone = palette.stone.mix(palette.heather, 0.13 - 0.13 * tint)
  stone.mix(palette.grass, (3.0 * (normal.z - 0.3) - height / 6.0 + 0.3).clamp(0.0, 1.0))
}

// Besides the sun there's the sky above, and a little light from one side to model the shadows.
fn lit(palette: Palette, color: Color, normal: Corner, to_sun: Corner) -> Color {
  sun = max(normal.dot(to_sun) + 0.15, 0.0)
  light = 0.38 + 0.56 * sun + 0.22 * normal.z + 0.16 * normal.xy().cross(to_sun.xy())
  (palette.shade * 0.75).mix(color * 0.4, 0.3).mix(color, light.clamp(0.0, 1.08))
}
