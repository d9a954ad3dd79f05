// The picture on a postcard.
import browser
import vectors { vec2 }
import ../land/place_names
import ../rules/camera { sight }
import ../rules/framing { Framing }
import ../rules/postcard { Postcard }
import ./easel { Layout, fresh_pen }
import ./pencil
import ./scene { Scene }

// It shows a little more than the frame, to leave room for a hat.
const layout = Layout { width: 480.0, height: 360.0, middle: vec2(240.0, 190.0), frame: 330.0 }

pub fn develop(
  canvas: HTMLCanvasElement,
  land: Scene,
  shot: Framing,
  has_pencil: Bool,
  density: F64,
) {
  claim before Scene.paint(_, _, _, framing) { framing == shot }

  paint(fresh_pen(canvas, layout, density) else return, land, shot, has_pencil)
}

// The whole postcard, with a border and a caption, to send to someone.
pub fn print(canvas: HTMLCanvasElement, land: Scene, card: Postcard, has_pencil: Bool) {
  claim before Scene.paint(_, _, _, framing) { framing == card.shot }
  claim before letter(_, words, _) {
    words == card.name
      or words == "Greetings from {place_names.district(card.shot.district)} · {card.score} of 100"
  }

  sheet = Layout { ..layout, width: layout.width + 32.0, height: layout.height + 80.0 }
  pen = fresh_pen(canvas, sheet, 3.0) else return

  // A canvas can't read style.css, whose --postcard-white, --ink and --rust these colors are.
  pen.fill_style = "#fffdf8"
  pen.fill_rect(0, 0, sheet.width, sheet.height)
  pen.translate(16, 16)
  pen.text_align = :center
  pen.fill_style = "#33291f"
  pen.font = "italic 21px Georgia, 'Liberation Serif', serif"
  letter(pen, card.name, 29.0)
  pen.fill_style = "#a8452f"
  pen.font = "12px Georgia, 'Liberation Serif', serif"
  letter(pen, greeting(card), 49.0)
  pen.rect(0, 0, layout.width, layout.height)
  pen.clip()
  paint(pen, land, card.shot, has_pencil)
}

fn greeting(card: Postcard) -> Text {
  "Greetings from {place_names.district(card.shot.district)} · {card.score} of 100"
}

// Writes one line of the caption, this far below the picture.
fn letter(pen: CanvasRenderingContext2D, words: Str, drop: F64) {
  pen.fill_text(words, layout.middle.x, layout.height + drop)
}

fn paint(pen: CanvasRenderingContext2D, land: Scene, shot: Framing, has_pencil: Bool) {
  land.paint(pen, layout, shot)
  if not has_pencil { return }
  if shot.years > 0 and sight(land.district, shot.after(0)) is some(young) {
    pencil.draw_ghost(pen, layout, young)
  }

  if sight(land.district, shot) is some(seen) { pencil.draw(pen, layout, seen, has_labels: false) }
}
