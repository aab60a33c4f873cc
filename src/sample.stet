// The gecko that a new puppet starts as. It faces right, and its two sides are mirror images.
import ./geometry { Spot, spot }
import ./puppet { Puppet }
import ./skeleton { Joint, Limits, degree }

// Its left side, from the nose to the tip of the tail. The hind leg mirrors the front one.
const head: List<(Int, Int)> = [
  (322, -14),
  (304, -34),
  (272, -50),
  (240, -54),
  (214, -44),
  (192, -34),
  (168, -40),
]

const front_leg: List<(Int, Int)> = [
  (157, -56),
  (152, -84),
  (140, -110),
  (176, -142),
  (228, -142),
  (242, -156),
  (230, -170),
  (200, -176),
  (222, -224),
  (216, -242),
  (196, -240),
  (170, -202),
  (152, -234),
  (134, -238),
  (126, -222),
  (138, -178),
  (90, -134),
  (80, -112),
  (98, -76),
  (88, -60),
  (56, -66),
]

const tail: List<(Int, Int)> = [
  (-112, -38),
  (-160, -31),
  (-230, -25),
  (-300, -19),
  (-365, -13),
  (-398, -5),
]

const middle = 30

fn outline() -> List<Spot> {
  hind_leg = front_leg.reversed().map(((x, y)) => (2 * middle - x, y))
  side = head + front_leg + hind_leg + tail
  side.map(((x, y)) => spot(x, y)) + side.reversed().map(((x, y)) => spot(x, -y))
}

pub fn gecko() -> Puppet {
  var puppet = Puppet.blank()
  puppet.move_joint(:root, spot(middle, 0))
  chest = add(edit puppet, "chest", :root, spot(130, 0), 25)
  neck = add(edit puppet, "neck", chest, spot(200, 0), 35)
  _ = add(edit puppet, "head", neck, spot(295, 0), 45)
  hips = add(edit puppet, "hips", :root, spot(-70, 0), 25)

  var end = hips
  for index, x in [-150, -230, -305, -380] {
    end = add(edit puppet, "tail {index + 1}", end, spot(x, 0), 35 + 10 * index)
  }

  for (side, sign) in [("left", 1), ("right", -1)] {
    add_leg(edit puppet, side, ["hip", "thigh", "shin", "toe"], hips, -1, sign)
    add_leg(edit puppet, side, ["shoulder", "upper arm", "forearm", "finger"], chest, 1, sign)
  }

  puppet.set_corners(outline())
  puppet
}

// Each bone of the left front leg: its tip, measured from the middle, and how far it turns.
const leg_bones = [(97, -50, 10), (80, -118, 55), (137, -170, 85), (174, -226, 60)]

fn add_leg(edit puppet: Puppet, side: Str, names: [Str; 4], from: Joint, x_sign: Int, y_sign: Int) {
  var end = from
  for index, (x, y, degrees) in leg_bones {
    end = add(
      edit puppet,
      "{side} {names[index]}",
      end,
      spot(middle + x * x_sign, y * y_sign),
      degrees,
    )
  }
}

// Adds a bone that turns so many degrees each way, and returns its tip.
fn add(edit puppet: Puppet, name: Str, start: Joint, tip: Spot, degrees: Int) -> Joint {
  puppet.add_bone(name, start, tip, Limits { least: -degrees * degree, most: degrees * degree })
  :tip(puppet.bone_count() - 1)
}
