import ./helpers { sleeve }

test "there's a frame for the rest pose, and one for each pose in the sheet" {
  var puppet = sleeve()
  for name in ["one", "two", "three"] {
    puppet.turn(1, 200)
    puppet.keep_pose(name)
  }

  picture = svg(puppet)
  outlines = picture.lines().filter(line => line.starts_with("<polygon"))
  expect Set.of(outlines.map(line => Text(line))).size == 4
  expect picture.contains(`width="1200" height="680"`) and picture.contains(">three</text>")
}

test "a name can't break the picture" {
  var puppet = Puppet.blank()
  puppet.keep_pose("<b> & \x01")
  expect svg(puppet).contains(">&lt;b&gt; &amp; ?</text>")
}
