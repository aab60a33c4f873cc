// Which part of the page is on the screen.
import ./geometry { Point, point }

// The stage always shows a rectangle of this shape, and more if the terminal's shape differs.
const height_per_width = 0.75

// The cursor takes this many steps to cross that rectangle.
const steps_across = 60.0

// At the closest zoom, a step is one unit of the page. The farthest shows the page with room to
// spare.
const closest = 60.0
const farthest = 6000.0

pub data Camera { center: Point = point(0.0, 0.0), width: F64 = 720.0 }

// A camera that shows all of these points. It doesn't go close up on a drawing that's just begun.
pub fn Camera.around(points: [Point]) -> Camera {
  var low = points.first() else return Camera {}
  var high = low
  for at in points { (low, high) = (low.min(at), high.max(at)) }
  size = high - low
  width = max(size.x, size.y / height_per_width) * 1.12
  Camera { center: low.mix(high, 0.5), width: max(width, Camera {}.width / 2.0) }
}

// How far one key moves the cursor.
pub fn Camera.step(self) -> F64 { (@width / steps_across).round() }

// Zooms in by a factor above 1, or out by one below it. `anchor` keeps its place on the screen.
pub fn Camera.zoom(edit self, factor: F64, anchor: Point) {
  width = (@width / factor).clamp(closest, max(farthest, @width))
  @center = anchor + (@center - anchor) * (width / @width)
  @width = width
}

// Scrolls just far enough to show `target`.
pub fn Camera.follow(edit self, target: Point) {
  room = point(@width, @width * height_per_width) * 0.48
  @center = @center.max(target - room).min(target + room)
}

// Converts between the page and a picture whose (0, 0) is at its top left.
pub data Lens { origin: Point, scale: F64 }

pub fn Camera.lens(self, size: Point) -> Lens {
  // A picture with no room still gets a scale that can be divided by.
  scale = max(min(size.x, size.y / height_per_width), 1.0) / @width
  Lens { origin: @center - size / (2.0 * scale), scale }
}

pub fn Lens.to_picture(self, on_page: Point) -> Point { (on_page - @origin) * @scale }

pub fn Lens.to_page(self, in_picture: Point) -> Point { in_picture / @scale + @origin }

test "the camera's center is in the middle of the picture" {
  lens = Camera { center: point(10.0, 20.0), width: 100.0 }.lens(point(200.0, 400.0))
  expect lens.to_picture(point(10.0, 20.0)) == point(100.0, 200.0)
  expect lens.to_page(point(0.0, 200.0)) == point(-40.0, 20.0)
}

test "zooming keeps its anchor still" {
  var camera = Camera { width: 200.0 }
  (anchor, size) = (point(50.0, 25.0), point(400.0, 300.0))
  before = camera.lens(size).to_picture(anchor)
  camera.zoom(2.0, anchor)
  expect camera.width == 100.0 and camera.lens(size).to_picture(anchor) == before
}

test "a point that's followed is in the picture" (x: i16, y: i16) {
  var camera = Camera {}
  target = point(F64(x), F64(y))
  camera.follow(target)
  shown = camera.lens(point(120.0, 90.0)).to_picture(target)
  expect 0.0 < shown.x < 120.0 and 0.0 < shown.y < 90.0
}
