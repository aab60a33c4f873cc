// Draws the page.
import ./canvas { Canvas, rgb }
import ./studio { Studio }

const cursor_ink = rgb(255, 255, 255)

pub fn draw(edit canvas: Canvas, studio: Studio) {
  lens = studio.camera.lens(canvas.size())
  canvas.mark(lens.to_picture(studio.cursor), '┼', cursor_ink)
}
