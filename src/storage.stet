// A puppet's folder. It holds puppet.json, and sheet.svg, which is only ever written.
import io
import json
import ./puppet { Puppet }
import ./sheet_picture

// The bytes of puppet.json, or none if there's no such file.
pub type Contents = Frozen<List<u8>>?

pub data Damaged { reason: LogLine }

// Somebody else has saved a puppet there.
pub data ChangedElsewhere {}

pub fn encode(puppet: Puppet) -> Text { json.encode(puppet) }

pub proof fn reads_back(puppet: Puppet) { claim json.try_decode<Puppet>(encode(puppet)) == puppet }

// No puppet that the program can make is refused when it's opened again.
pub proof fn opens_as_saved(puppet: Puppet) {
  require puppet.follows_corners() and puppet.obeys_pin_rule()
  claim decode(encode(puppet)) == puppet

  prove json.try_decode<Puppet>(encode(puppet)) is some(opened)
    and opened == puppet
    and opened.obeys_pin_rule()
}

// Reading tests the claims of Puppet and its parts, so no file can bring in a puppet that breaks
// them.
pub fn decode(bytes: [u8]) -> Puppet {
  claim if succeeds { result.follows_corners() and result.obeys_pin_rule() }

  puppet = json.decode<Puppet>(bytes) catch e { fail Damaged { reason: "{e}" } }
  if not puppet.follows_corners() {
    fail Damaged { reason: "the skin's points don't follow the corners" }
  }

  if not puppet.passes_pin_check() {
    fail Damaged { reason: "a pin is over 1 unit from its joint" }
  }

  puppet
}

// There's no puppet in a folder that can't exist, as when a file has its name. But one that can't
// be read may be there, so that's a failure.
pub fn read_puppet(folder: Path) -> Contents {
  bytes = io.read("{folder}/puppet.json") catch e {
    if e.reason is :missing | :not_folder | :invalid { return none }
    fail e
  }

  Frozen.of(bytes)
}

pub fn may_have_puppet(folder: Path) -> Bool {
  (read_puppet(folder) catch _ { return true }) is not none
}

// Fails as a save would, if the folder can't be made or written. The folder is left as it was, but
// any that had to be made above it stay, since the program has no right to remove those.
pub fn check_can_save(folder: Path) {
  // Another window that's starting may just have removed the folder that it made.
  try_folder(folder) catch io.Error { reason: :missing, .. } { try_folder(folder) }
  _ = io.open_to_write(
    "{folder}/puppet.json",
    create: false,
  ) catch io.Error { reason: :missing, .. } {
    return
  }
}

fn try_folder(folder: Path) {
  if io.exists(folder) { return try_writing(folder) }
  {
    io.make_folders(folder)
    try_writing(folder)
  } catch e {
    _ = io.remove_folder_if_empty(folder) catch _ { false }
    fail e
  }

  _ = io.remove_folder_if_empty(folder)
}

// Only a real write finds a full disk.
fn try_writing(folder: Path) {
  trial: Path = "{folder}/.trial-{Random.below(1 << 60)}"
  io.save(trial, "trial", durable: false)
  io.remove(trial)
}

// `found` is what puppet.json holds now.
pub fn check_unchanged(found: [u8], expected: Contents) {
  if not (expected is some(known) and found == known.value) { fail ChangedElsewhere {} }
}

// Saves the puppet, unless the file holds something other than `expected`, and returns what it
// holds now.
pub fn save_puppet(folder: Path, puppet: Puppet, expected: Contents) -> Contents {
  claim if succeeds { io.update returned _ }

  bytes = encode(puppet).into_bytes()
  io.make_folders(folder)
  io.update("{folder}/puppet.json", had => {
    if had is some(found) and found != bytes { check_unchanged(found, expected) }
    copy bytes
  })

  Frozen.of(bytes)
}

pub fn save_sheet(folder: Path, puppet: Puppet) {
  io.save("{folder}/sheet.svg", sheet_picture.svg(puppet))
}

// Saves work that nobody could be asked about in a new folder inside `folder`, and returns that.
// It passes over a name that a file or a link has, and a folder that has a puppet or won't take
// one.
pub fn rescue(folder: Path, puppet: Puppet) -> Path {
  var number = 0
  loop {
    number += 1
    spare: Path = "{folder}/unsaved-{number}"
    found = io.stat_no_follow(spare)
    if found is some(stat) and stat.kind is not :folder { continue }
    {
      io.make_folders(spare)
      io.save_new("{spare}/puppet.json", encode(puppet))
    } catch e {
      if found is not none or e.reason is :exists { continue }
      fail e
    }

    return spare
  }
}
