// The sheet of poses as an SVG picture, which begins with the rest pose.
import markup
import ./camera { Camera, Lens }
import ./figure { Figure }
import ./geometry { Point, point }
import ./puppet { KeptPose, Puppet }

const columns = 3
const picture_size = point(400.0, 300.0)
const frame_size = point(400.0, 340.0)

pub fn svg(puppet: Puppet) -> Text {
  poses = [KeptPose { name: "rest", pose: puppet.rest_pose() }] + puppet.sheet
  figures = poses.map(kept => Figure.of(puppet, kept.pose))
  cameras = figures.map(figure => Camera.around(figure.extent()))

  // All are drawn at one scale, so that a bone is as long in one frame as in the next.
  width = cameras.map(camera => camera.width).max() else panic("there's always the rest pose")
  var frames = List<Html>()
  for index, kept in poses {
    lens = Camera { ..cameras[index], width }.lens(picture_size)
    corner = frame_size * point(F64(index % columns), F64(index / columns))
    frames.push(frame(kept.name, figures[index], lens, corner))
  }

  size = frame_size * point(F64(min(poses.size, columns)), F64(poses.size.ceil_div(columns)))
  document: Html = """
    <svg xmlns="http://www.w3.org/2000/svg" width="{size.x}" height="{size.y}" viewBox="0 0 {size.x} {size.y}">
    <rect width="100%" height="100%" fill="#fbf8f1"/>
    {frames}</svg>

    """
  document.text()
}

fn frame(name: Str, figure: Figure, lens: Lens, corner: Point) -> Html {
  outline = figure.outline().map(at => coordinates(lens, at)).join(" ")
  bones = figure.bones.map(bone => {
    "M{coordinates(lens, bone.start.point())}L{coordinates(lens, bone.tip.point())}"
  })

  joints = figure.joints().map(at => "M{coordinates(lens, at)}h0")

  """
    <g transform="translate({corner.x} {corner.y})" stroke-linejoin="round" stroke-linecap="round">
    <polygon points="{outline}" fill="#a9e0bb" stroke="#1e543e" stroke-width="2"/>
    <path d="{bones.join("")}" fill="none" stroke="#8a5a2b" stroke-width="1.5"/>
    <path d="{joints.join("")}" fill="none" stroke="#8a5a2b" stroke-width="5"/>
    <text x="{frame_size.x / 2.0}" y="{picture_size.y + 20.0}" text-anchor="middle" font-family="sans-serif" font-size="16">{printable(name)}</text>
    </g>

    """
}

fn coordinates(lens: Lens, on_page: Point) -> Text {
  at = lens.to_picture(on_page)
  "{at.x.to_fixed(1)},{at.y.to_fixed(1)}"
}

// XML has no way to write these characters, even with an escape.
fn printable(name: Str) -> Text {
  var kept = ""
  for char in name.chars {
    kept.push_char(if Int(char) is 0..=0x1f | 0xfffe | 0xffff { '?' } else { char })
  }

  kept
}
