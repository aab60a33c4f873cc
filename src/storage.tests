import file_details
import system { FakeDisk }
import ./brush { Dab }
import ./geometry { point }
import ./helpers { sleeve }

fn worked_on() -> Puppet {
  var puppet = sleeve()
  puppet.turn(1, 123)
  puppet.toggle_pin(0)
  puppet.keep_pose("\"wave\" ☺")
  _ = Dab { brush: :more, bone: 0, center: point(120.0, 24.0), radius: 30.0 }.paint(edit puppet)
  puppet
}

expect decode(encode(worked_on())) == worked_on()
expect decode(encode(Puppet.blank())) == Puppet.blank()

// The program wrote this before its versions shared their points.
const earlier_file = `{"corners":[{"x":0,"y":0},{"x":24,"y":0}],"skeleton":{"root":{"x":0,"y":0},"bones":[{"name":"bone 1","start":"root","tip":{"x":24,"y":0},"limits":{"least":-750,"most":750}},{"name":"bone 2","start":{"tip":0},"tip":{"x":48,"y":0},"limits":{"least":-750,"most":750}}]},"skin":[{"at":{"x":0,"y":0},"weights":{"percents":[90,10]},"is_painted":true},{"at":{"x":12,"y":0},"weights":{"percents":[83,17]},"is_painted":true},{"at":{"x":24,"y":0},"weights":{"percents":[76,24]},"is_painted":true},{"at":{"x":12,"y":0},"weights":{"percents":[83,17]},"is_painted":true}],"pose":{"angles":[0,50],"shift":{"x":0,"y":0}},"sheet":[{"name":"pose 1","pose":{"angles":[0,50],"shift":{"x":0,"y":0}}}]}`

// It has no pins, and all else is read as it was written.
expect encode(decode(earlier_file)) == earlier_file.trim_suffix("}") + `,"pins":[]}`

// The pin on the sleeve's elbow, as it's saved.
const elbow_pin = `[0,{"x":1200000000,"y":0}]`

test "a file may have a pin that's up to 1 unit from its joint" {
  moved = each(`[0,{"x":1210000000,"y":0}]`, `[0,{"x":1194000000,"y":-8000000}]`)
  text = encode(worked_on()).replace(elbow_pin, moved)
  expect text.contains(moved) and encode(decode(text)) == text
}

test "a file that breaks a rule is refused" {
  (good, bad) = each(
    ("[100,0]", "[99,0]"),
    ("[100,0]", "[101,-1]"),
    ("[100,0]", "[356,0]"),
    ("[100,0]", "[100,100,100,56]"),
    ("[100,0]", "[100]"),
    ("[100,0]", "[]"),
    (
      `"pose":{"angles":[0,123],"shift":{"x":0,"y":0}},`,
      `"pose":{"angles":[0,751],"shift":{"x":0,"y":0}},`,
    ),
    (`☺","pose":{"angles":[0,123]`, `☺","pose":{"angles":[0,751]`),
    ("[0,123]", "[0]"),
    (`"least":-750`, `"least":10`),
    (`{"tip":0}`, `{"tip":1}`),
    (`"corners":[{"x":-12`, `"corners":[{"x":-13`),
    (`"x":252`, `"x":1001`),
    (elbow_pin, `[2,{"x":1200000000,"y":0}]`),
    (elbow_pin, `[-1,{"x":0,"y":0}]`),
    (elbow_pin, "{elbow_pin},{elbow_pin}"),
    (elbow_pin, `[0,{"x":1210000001,"y":0}]`),
    (elbow_pin, `[0,{"x":1194000000,"y":-8000001}]`),
    (elbow_pin, `[0,{"x":-9223372036854775808,"y":9223372036854775807}]`),
  )
  text = encode(worked_on())
  expect text.contains(good)
  expect decode(text.replace(good, bad)) fails Damaged { .. }
}

// What may already have the name of a folder for rescued work.
type Squatter =
  | file
  | pipe
  | link_to_nothing
  | link_in_circle
  | link_to_file
  | link_to_folder
  | link_out_of_folder
  | rescued_work
  | locked_folder

fn put(squatter: Squatter, at: Path) {
  match squatter {
    :file => io.save(at, "notes")
    :pipe => file_details.make_pipe(at, 0o644)
    :link_to_nothing => file_details.make_symlink("nowhere", at)
    :link_in_circle => file_details.make_symlink("circle", at)
    :link_to_file => file_details.make_symlink("puppet.json", at)
    :link_to_folder => file_details.make_symlink("pictures", at)
    :link_out_of_folder => file_details.make_symlink("../class", at)
    :rescued_work => {
      io.make_folders(at)
      io.save("{at}/puppet.json", "earlier")
    }
    :locked_folder => file_details.make_folder(at, each(0o555, 0))
  }
}

test "rescued work goes to the first free name, and all else is left alone"
    with Fs, Disk, FileInfo, FileControl = FakeDisk.new() {
  for folder in ["newt/pictures", "class"] { io.make_folders(system.any_path(folder)) }
  io.save("newt/puppet.json", "saved")
  file_details.make_symlink("circle", at: "newt/circle")
  taken = each(0..=2)
  for number in 1..=taken { put(each(Squatter.all), at: "newt/unsaved-{number}") }
  var expected = copy Fs.files
  expected["newt/unsaved-{taken + 1}/puppet.json"] = encode(Puppet.blank()).into_bytes()

  expect rescue("newt", Puppet.blank()).display() == "newt/unsaved-{taken + 1}"
  expect Fs.files == expected
}

test "an empty folder is used, and a full disk ends the search"
    with Fs, Disk, FileInfo, FileControl = FakeDisk.new() {
  io.make_folders("newt/unsaved-1")
  expect rescue("newt", Puppet.blank()).display() == "newt/unsaved-1"
  Fs.free_bytes = 0
  expect rescue("newt", Puppet.blank()) fails io.Error { reason: :full, .. }
}
