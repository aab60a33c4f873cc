// Draws the puppet, and what the tool shows over it.
import ./camera { Camera, Lens }
import ./canvas { Canvas, Rgb, rgb }
import ./figure { Figure }
import ./geometry { Point, Polygon, page_edge, point, turned }
import ./pose { Pose }
import ./puppet { Puppet }
import ./rotation { radians }
import ./shading
import ./skeleton { degree }
import ./studio { Studio }

const skin_color = rgb(30, 84, 62)
const outline_ink = rgb(126, 231, 170)
const bone_ink = rgb(222, 214, 190)
const selected_ink = rgb(255, 200, 40)
const guide_ink = rgb(110, 150, 230)
const trouble_ink = rgb(255, 90, 90)
const pinch_ink = rgb(255, 130, 255)
const cursor_ink = rgb(255, 255, 255)

// A canvas that's drawn on in the page's coordinates.
type Stage { canvas: Canvas, lens: Lens }

fn Stage.line(edit self, from: Point, to: Point, ink: Rgb, spacing: F64 = 1.0) {
  @canvas.line(@lens.to_picture(from), @lens.to_picture(to), ink, spacing)
}

fn Stage.mark(edit self, at: Point, mark: Char, ink: Rgb) {
  @canvas.mark(@lens.to_picture(at), mark, ink)
}

pub fn draw(studio: Studio, take canvas: Canvas) -> Canvas {
  figure = studio.figure()
  var stage = Stage { lens: studio.camera.lens(canvas.size()), canvas }
  stage.page_edges()
  match studio.coloring_bone() {
    some(bone) => stage.influence(studio.puppet(), figure, bone)
    none => stage.skin(figure)
  }

  match studio.tool {
    :outline => stage.corners(studio)
    :bones => {
      stage.limits(studio, figure)
      stage.next_bone(studio, figure)
      stage.bones(studio, figure)
    }
    :pose => {
      stage.limits(studio, figure)
      if studio.is_holding {
        stage.line(figure.joint(studio.joint), studio.cursor, trouble_ink, 3.0)
      }

      stage.bones(studio, figure)
      stage.pinches(studio, figure)
      stage.pins(studio, figure)
    }
    :paint => {
      stage.bones(studio, figure)
      stage.pinches(studio, figure)
      stage.pins(studio, figure)
      stage.brush(studio, figure)
    }
    :sheet => panic("the sheet has a view of its own")
  }

  stage.mark(studio.cursor, if studio.is_holding { '╋' } else { '┼' }, cursor_ink)

  // The cursor sits on a joint that's held, where it would hide that `p` had done anything.
  if studio.tool is :pose
      and studio.is_holding
      and studio.bone() is some(bone)
      and studio.puppet().pins.has(bone) {
    stage.mark(figure.joint(:tip(bone)), '■', selected_ink)
  }

  stage.canvas
}

// A small picture of one pose. It's at the rest pose's scale, unless that would cut it off.
pub fn thumbnail(puppet: Puppet, pose: Pose, take canvas: Canvas) -> Canvas {
  figure = Figure.of(puppet, pose)
  var camera = Camera.around(figure.extent())
  camera.width =
    max(camera.width, Camera.around(Figure.of(puppet, puppet.rest_pose()).extent()).width)
  var stage = Stage { lens: camera.lens(canvas.size()), canvas }
  stage.skin(figure)
  stage.canvas
}

fn Stage.page_edges(edit self) {
  corners = [point(-1.0, -1.0), point(1.0, -1.0), point(1.0, 1.0), point(-1.0, 1.0)]
  for edge in Polygon.new(corners.map(corner => corner * F64(page_edge))).edges {
    @line(edge.from, edge.to, guide_ink, 3.0)
  }
}

fn Stage.skin(edit self, figure: Figure) {
  @colored_skin(figure, List.filled(figure.skin.size, 0.0), _ => skin_color, _ => outline_ink)
}

fn Stage.influence(edit self, puppet: Puppet, figure: Figure, bone: Size) {
  levels = puppet.skin.map(each => F64(each.weights.percents[bone]) / 100.0)
  @colored_skin(figure, levels, shading.heat, level => shading.heat(level).mix(cursor_ink, 0.45))
}

fn Stage.colored_skin(
  edit self,
  figure: Figure,
  levels: [F64],
  fill: fn(F64) -> Rgb,
  ink: fn(F64) -> Rgb,
) {
  outline = figure.outline().map(at => @lens.to_picture(at))
  shading.fill(edit @canvas, outline, levels, fill)
  for index, at in outline {
    @canvas.line(at, outline[(index + 1) % outline.size], ink(levels[index]))
  }
}

// Dotted lines show the two sides that a corner at the cursor would make.
fn Stage.corners(edit self, studio: Studio) {
  corners = studio.puppet().corners
  selected = corners.get(studio.corner) else return
  if not studio.is_holding {
    @line(selected.point(), studio.cursor, guide_ink, 2.0)
    @line(corners[(studio.corner + 1) % corners.size].point(), studio.cursor, guide_ink, 4.0)
  }

  for corner in corners { @mark(corner.point(), '•', outline_ink) }
  @mark(selected.point(), '●', selected_ink)
}

fn Stage.bones(edit self, studio: Studio, figure: Figure) {
  outside: List<Size> = if studio.tool is :bones { studio.puppet().bones_outside() } else { [] }
  for index, bone in figure.bones {
    usual_ink = if studio.bone() == index { selected_ink } else { bone_ink }
    ink = if outside.has(index) { trouble_ink } else { usual_ink }
    @line(bone.start.point(), bone.tip.point(), ink)
  }

  for joint in studio.puppet().skeleton.joints() {
    ink = if joint == studio.joint { selected_ink } else { bone_ink }
    @mark(figure.joint(joint), if joint is :root { '◆' } else { 'o' }, ink)
  }
}

fn Stage.pins(edit self, studio: Studio, figure: Figure) {
  for bone, _ in studio.puppet().pins {
    @mark(
      figure.joint(:tip(bone)),
      '■',
      if studio.bone() == bone { selected_ink } else { bone_ink },
    )
  }
}

// A dotted line shows the bone that would be laid to the cursor.
fn Stage.next_bone(edit self, studio: Studio, figure: Figure) {
  if studio.new_root is some(root) {
    @line(root.point(), studio.cursor, selected_ink, 3.0)
    @mark(root.point(), '◆', selected_ink)
  } else if not figure.bones.is_empty() {
    @line(figure.joint(studio.joint), studio.cursor, selected_ink, 3.0)
  }
}

// The fan that the selected bone can sweep.
fn Stage.limits(edit self, studio: Studio, figure: Figure) {
  index = studio.bone() else return
  (limits, placed) = (studio.puppet().skeleton.bones[index].limits, figure.bones[index])
  (start, along) = (placed.start.point(), placed.tip.point() - placed.start.point())
  now = studio.shown_pose().angles[index]
  for limit in [limits.least, limits.most] {
    @line(start, start + turned(along, radians(limit - now)), guide_ink, 2.0)
  }

  for angle in limits.least..limits.most by degree {
    @canvas.plot(@lens.to_picture(start + turned(along, radians(angle - now))), guide_ink)
  }
}

fn Stage.pinches(edit self, studio: Studio, figure: Figure) {
  for index in figure.pinches(studio.puppet()) { @mark(figure.skin[index].point(), '×', pinch_ink) }
}

// The brush's rim, and the point whose weights the panel lists.
fn Stage.brush(edit self, studio: Studio, figure: Figure) {
  for angle in 0..360 * degree by 15 * degree {
    rim = studio.cursor + turned(point(studio.brush_radius(), 0.0), radians(angle))
    @canvas.plot(@lens.to_picture(rim), cursor_ink)
  }

  if studio.nearest_point() is some(index) { @mark(figure.skin[index].point(), '◉', cursor_ink) }
}
