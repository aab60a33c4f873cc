// The editor's state, and what each action does to it. It knows nothing of keys or the screen.
import ./camera { Camera }
import ./figure { Figure }
import ./geometry { Point, point }
import ./puppet { Puppet }

pub type Direction = left | right | up | down

table heading(direction: Direction) -> Point {
  :left  => point(-1.0, 0.0)
  :right => point(1.0, 0.0)
  :up    => point(0.0, -1.0)
  :down  => point(0.0, 1.0)
}

pub type Action = step(Direction) | leap(Direction) | zoom_in | zoom_out | fit_view

const steps_per_leap = 5.0
const zoom_factor = 1.25

pub type Studio {
  current: Puppet,
  pub readonly camera: Camera = Camera {},
  pub readonly cursor: Point = point(0.0, 0.0),
}

pub fn Studio.new(take puppet: Puppet) -> Studio {
  var studio = Studio { current: puppet }
  studio.fit_view()
  studio
}

pub fn Studio.puppet(self) -> read Puppet { @current }

pub fn Studio.figure(self) -> Figure { Figure.of(@puppet(), @puppet().pose) }

pub fn Studio.act(edit self, action: Action) {
  match action {
    :step(direction) => @move(direction, 1.0)
    :leap(direction) => @move(direction, steps_per_leap)
    :zoom_in => @camera.zoom(zoom_factor, @cursor)
    :zoom_out => @camera.zoom(1.0 / zoom_factor, @cursor)
    :fit_view => @fit_view()
  }
}

fn Studio.move(edit self, direction: Direction, steps: F64) {
  @cursor += heading(direction) * (steps * @camera.step())
  @camera.follow(@cursor)
}

fn Studio.fit_view(edit self) {
  figure = @figure()
  joints = @puppet().skeleton.joints().map(joint => figure.joint(joint))
  @camera = Camera.around(figure.outline() + joints + [@cursor])
}
