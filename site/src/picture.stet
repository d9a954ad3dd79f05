import browser
import ./paint/prints
import ./paint/scene { Scene }
import ./rules/framing { Framing }

// The key gives each new picture a new canvas, which is painted as it appears.
pub view Picture(
  land: Scene,
  shot: Framing,
  label: Str,
  has_pencil: Bool = true,
  density: F64 = 1.0,
) {
  <canvas
    class="picture"
    role="img"
    aria-label={label}
    key={(shot, has_pencil)}
    on.mount={prints.develop(element, land, shot, has_pencil, density)}
  ></canvas>
}
