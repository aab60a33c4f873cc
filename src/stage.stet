// Draws the puppet, and what the tool shows over it.
import ./camera { Lens }
import ./canvas { Canvas, rgb }
import ./figure { Figure }
import ./shading
import ./studio { Studio }

const skin_color = rgb(30, 84, 62)
const outline_ink = rgb(126, 231, 170)
const bone_ink = rgb(222, 214, 190)
const cursor_ink = rgb(255, 255, 255)

pub fn draw(edit canvas: Canvas, studio: Studio) {
  (lens, figure) = (studio.camera.lens(canvas.size()), studio.figure())
  draw_skin(edit canvas, lens, figure)
  draw_bones(edit canvas, lens, figure, studio)
  canvas.mark(lens.to_picture(studio.cursor), '┼', cursor_ink)
}

fn draw_skin(edit canvas: Canvas, lens: Lens, figure: Figure) {
  outline = figure.outline().map(at => lens.to_picture(at))
  shading.fill(edit canvas, outline, List.filled(outline.size, 0.0), _ => skin_color)
  for index, at in outline {
    canvas.line(at, outline[(index + 1) % outline.size], outline_ink)
  }
}

fn draw_bones(edit canvas: Canvas, lens: Lens, figure: Figure, studio: Studio) {
  for bone in figure.bones {
    canvas.line(lens.to_picture(bone.start.point()), lens.to_picture(bone.tip.point()), bone_ink)
  }

  for joint in studio.puppet().skeleton.joints() {
    canvas.mark(
      lens.to_picture(figure.joint(joint)),
      if joint is :root { '◆' } else { '•' },
      bone_ink,
    )
  }
}
