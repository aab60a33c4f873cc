import ./brush { Dab }
import ./geometry { point }
import ./helpers { sleeve }

fn worked_on() -> Puppet {
  var puppet = sleeve()
  puppet.turn(1, 123)
  puppet.keep_pose("\"wave\" ☺")
  _ = Dab { brush: :more, bone: 0, center: point(120.0, 24.0), radius: 30.0 }.paint(edit puppet)
  puppet
}

expect decode(encode(worked_on())) == worked_on()
expect decode(encode(Puppet.blank())) == Puppet.blank()

test "a file that breaks a rule is refused" {
  (good, bad) = each(
    ("[100,0]", "[99,0]"),
    ("[100,0]", "[101,-1]"),
    ("[100,0]", "[100]"),
    ("[100,0]", "[]"),
    (
      `"pose":{"angles":[0,123],"shift":{"x":0,"y":0}},`,
      `"pose":{"angles":[0,751],"shift":{"x":0,"y":0}},`,
    ),
    (`☺","pose":{"angles":[0,123]`, `☺","pose":{"angles":[0,751]`),
    ("[0,123]", "[0]"),
    (`"least":-750`, `"least":10`),
    (`{"tip":0}`, `{"tip":1}`),
    (`"corners":[{"x":-12`, `"corners":[{"x":-13`),
    (`"x":252`, `"x":1001`),
  )
  text = encode(worked_on())
  expect text.contains(good)
  expect decode(text.replace(good, bad)) fails Damaged { .. }
}
