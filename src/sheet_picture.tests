import ./geometry { Spot, spot }
import ./helpers { sleeve }
import ./plain_figure
import ./sample { gecko }
import ./skeleton { Angle, Limits, degree }

test "there's a frame for the rest pose, and one for each pose in the sheet" {
  var puppet = sleeve()
  for name in ["one", "two", "three"] {
    puppet.turn(1, 200)
    puppet.keep_pose(name)
  }

  picture = svg(puppet)
  outlines = picture.lines().filter(line => line.starts_with("<polygon"))
  expect Set.of(outlines.map(line => Text(line))).size == 4
  expect picture.contains(`width="1200" height="680"`) and picture.contains(">three</text>")
}

test "a name can't break the picture" {
  var puppet = Puppet.blank()
  puppet.keep_pose("<b> & \x01")
  expect svg(puppet).contains(">&lt;b&gt; &amp; ?</text>")
}

fn attribute(line: Str, name: Str) -> Str {
  (line.cut_text(" {name}=\"").1 else panic("there's no {name} in {line}")).cut('"').0
}

fn pair(text: Str, separator: Str) -> Point {
  (x, some(y)) = text.cut_text(separator) else panic("{text} isn't a pair")
  point(
    x.to_float() else panic("{x} isn't a number"),
    y.to_float() else panic("{y} isn't a number"),
  )
}

fn points_in(text: Str) -> List<Point> {
  text.replace("h0", "").replace("M", " ").replace("L", " ").words().map(word => pair(word, ","))
}

// `points` has the outline, both ends of each bone, and the dots at the joints.
data Frame { corner: Point, points: List<Point> }

fn frames_of(picture: Str) -> List<Frame> {
  var frames = List<Frame>()
  for line in picture.lines() {
    if line.starts_with("<g ") {
      frames.push(Frame {
        corner: pair(attribute(line, "transform").trim_prefix("translate(").trim_suffix(")"), " "),
        points: [],
      })
    } else if line.starts_with("<polygon ") or line.starts_with("<path ") {
      expect not line.contains("transform")
      frames[frames.size - 1].points += points_in(
        attribute(line, if line.starts_with("<path ") { "d" } else { "points" })
      )
    }
  }

  frames
}

fn centered(points: [Point]) -> List<Point> {
  middle = point(points.sum(at => at.x), points.sum(at => at.y)) / F64(points.size)
  points.map(at => at - middle)
}

// Each frame may put its figure anywhere inside it, but one scale has to fit them all.
fn expect_true_to_the_poses(puppet: Puppet) {
  (poses, frames) =
    ([puppet.rest_pose()] + puppet.sheet.map(kept => kept.pose), frames_of(svg(puppet)))
  expect frames.size == poses.size
  var drawn = List<Point>(), posed = List<Point>()
  for index, pose in poses {
    expect frames[index].corner == point(F64(index % 3 * 400), F64(index / 3 * 340))
    expect frames[index].points.all(at => 0.0 < at.x < 400.0 and 0.0 < at.y < 300.0)
    drawn += centered(frames[index].points)
    posed += centered(
      plain_figure.outline(puppet, pose)
        + plain_figure.bones(puppet, pose).flat_map(bone => [bone.from, bone.to])
        + plain_figure.joints(puppet, pose)
    )
    expect drawn.size == posed.size
  }

  scale = List.filled_by(posed.size, i => drawn[i].dot(posed[i])).sum()
    / posed.sum(at => at.length_squared())
  expect scale > 0.0 and drawn.any(at => at.length() > 50.0)

  // The picture's numbers have one decimal place.
  for index, at in posed { expect (drawn[index] - at * scale).length() < 0.2 }
}

test "a stretched gecko and a curled one are drawn as they're posed, at one scale" {
  var puppet = gecko()
  for (joint, x, y) in [
    (7, 0.0, 300.0),
    (23, 900.0, 900.0),
    (15, 900.0, -900.0),
    (2, -200.0, 90.0),
  ] {
    puppet.pull(:tip(joint), point(x, y))
    puppet.keep_pose("")
  }

  puppet.pull(:root, point(900.0, -900.0))
  puppet.keep_pose("carried")
  expect_true_to_the_poses(puppet)
}

type Poses = List<([Angle; 4], Spot)> where it.size <= 4

test "any skeleton's sheet is drawn as it's posed, at one scale" (
  limbs: [(u8, Spot); 2],
  poses: Poses,
) {
  var puppet = sleeve()
  for (choice, tip) in limbs {
    joints = puppet.skeleton.joints()
    puppet.add_bone("", joints[Int(choice) % joints.size], tip)
  }

  for bone in 0..4 {
    puppet.set_limits(bone, Limits { least: -180 * degree, most: 180 * degree })
  }

  for (angles, root) in poses {
    puppet.return_to_rest()
    for bone, angle in angles { puppet.turn(bone, angle) }
    puppet.pull(:root, root.point())
    puppet.keep_pose("")
  }

  expect_true_to_the_poses(puppet)
}

test "the picture shows no pins" {
  var puppet = sleeve()
  puppet.keep_pose("first")
  bare = svg(puppet)
  puppet.toggle_pin(1)
  expect svg(puppet) == bare
}
