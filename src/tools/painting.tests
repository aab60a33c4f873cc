import /src/geometry { spot }
import /src/helpers { percents_at, sleeve }

test "keys paint the selected bone, and Tab changes it without moving the brush" {
  at_elbow = "4HHHHkkkk"
  expect percents_at(after(at_elbow + " ").puppet(), spot(120, -24)) == [40, 60]
  expect percents_at(after(at_elbow + "xx").puppet(), spot(120, -24)) == [70, 30]
  expect percents_at(after(at_elbow + "\t ").puppet(), spot(120, -24)) == [60, 40]
  expect after(at_elbow + " t").puppet() == sleeve()
}

test "Enter picks among the bones that pull on the nearest point" {
  expect after("4\r").bone() == 1 and after("4HHHH\r").bone() == 0
}

test "p goes to a pinch" {
  expect after("4p").message == "Nothing pinches in this pose."
  studio = after(".".repeat(15) + "4p")
  expect studio.nearest_point() is some(index)
    and studio.figure().pinches(studio.puppet()).has(index)
}

// A straight arm of three bones, which are turned by so many degrees at the elbow and the wrist.
fn bent_arm(elbow: Int, wrist: Int) -> Puppet {
  var puppet = sleeve()
  puppet.set_corners([spot(-12, -24), spot(372, -24), spot(372, 24), spot(-12, 24)])
  puppet.add_bone("hand", :tip(1), spot(360, 0))
  for (bone, degrees) in [(1, elbow), (2, wrist)] {
    puppet.set_limits(bone, Limits { least: -180 * degree, most: 180 * degree })
    puppet.turn(bone, degrees * degree)
  }

  puppet
}

test "p gets past a wrist that's folded flat, to the pinch in the elbow" {
  var studio = after("4", bent_arm(elbow: 75, wrist: 180)), nearest = F64.infinity()
  for _ in 0..20 {
    studio.type_keys("p")
    nearest = min(nearest, (studio.cursor - point(120.0, 0.0)).length())
  }

  expect nearest < 30.0
}

test "p goes to every pinch and nowhere else, wherever it starts" {
  bends = [-180, -75, 0, 120, 180]
  var studio = after("4" + each("", "HHHHK"), bent_arm(each(bends), each(bends)))
  figure = studio.figure()
  pinches = figure.pinches(studio.puppet()).map(index => figure.skin[index].point())
  var visited = List<Point>()
  for _ in pinches {
    studio.type_keys("p")
    visited.push(studio.cursor)
  }

  expect pinches.all(at => visited.has(at)) and visited.all(at => pinches.has(at))
}

test "a brush that can do nothing says why" {
  expect after("4JJJ ").message.starts_with("Only the outline")
  expect after("2x4 ").message.starts_with("It takes two bones")
}
