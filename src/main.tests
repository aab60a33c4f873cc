// These tests run the real main on a simulated machine.
import file_details
import extra/tui
import server/scenarios {
  HostProcess, becomes_true, read_file, run_command, start_command, write_file,
}
import sockets { FakeSignals }
import system { FakeDisk, FakeEnv, FakeLog, FakeStdin, FakeStdout }
import unix { FakeTerminal, SignalKind }
import ./geometry { spot }
import ./puppet { Puppet }
import ./sample { gecko }
import ./stopping { stop_signals }

fn screen(running: HostProcess) -> Text {
  var pane = tui.Pane.new(80, 24, 0)
  _ = pane.push(running.terminal_output().bytes)
  pane.frame(0).text()
}

// Types the keys, and waits for the screen to show the text.
fn press(running: HostProcess, keys: Str, expected: Str) {
  running.type_text(keys)
  expect becomes_true(5s, () => screen(running).contains(expected))
}

fn start(folder: Str) -> HostProcess { start_command(folder, has_terminal: true) }

fn saved_in(folder: Str) -> Puppet {
  storage.decode(read_file("{folder}/puppet.json") else panic("nothing is saved in {folder}"))
}

test "a puppet is saved with its sheet, and opened again" with scenarios {
  scenarios.run(main, autostart: false, () => {
    first = start("")
    press(first, "..a", "puppet (unsaved)")
    press(first, "s", "Saved puppet.json and sheet.svg")
    expect not screen(first).contains("unsaved")
    first.type_text("q")
    expect first.wait_for_exit(1s) == 0
    expect read_file("puppet/sheet.svg") is some(picture) and picture.contains(">pose 1<")

    second = start("puppet")
    press(second, "", " 10°")
    press(second, "5", "▶ pose 1")
  })
}

fn shows_count(running: HostProcess, name: Str, count: Int) -> Bool {
  screen(running).lines().any(line => line.contains(name) and line.ends_with(" {count}"))
}

test "README.md's box goes from a blank page to a saved sheet" with scenarios {
  scenarios.run(main, autostart: false, () => {
    running = start("box")
    press(running, "N LLLL J HHHH ", "Skin points")
    expect shows_count(running, "Corners", 4) and shows_count(running, "Skin points", 50)
    press(running, "2kkll LL Ll ", "bone 2")
    press(running, "3" + ".".repeat(15), "Pinched points")
    expect shows_count(running, "Pinched points", 2)
    press(running, "a4p" + "b".repeat(7), "The mouse paints blend")
    expect shows_count(running, "Pinched points", 2)
    running.type_text("b")
    expect becomes_true(5s, () => shows_count(running, "Pinched points", 0))
    press(running, "s", "Saved puppet.json and sheet.svg")

    box = saved_in("box")
    expect box.corners == [spot(0, 0), spot(240, 0), spot(240, 60), spot(0, 60)]
    expect box.skeleton.joints().map(joint => box.skeleton.spot_of(joint))
      == [spot(24, 36), spot(144, 36), spot(216, 36)]
    expect box.pose.angles == [0, 750]
    expect read_file("box/sheet.svg") is some(picture)
      and picture.contains(">rest<")
      and picture.contains(">pose 1<")
  })
}

test "a pose is still saved after the next pull is undone" with scenarios {
  scenarios.run(main, autostart: false, () => {
    press(start("pulled"), "KKs", "Saved")
    press(start("undone"), "KKaHHuJJs", "Saved")
    expect saved_in("undone").sheet.map(kept => (kept.name, kept.pose))
      == [("pose 1", saved_in("pulled").pose)]
  })
}

test "pins are saved, and still hold when the puppet is opened again" with scenarios {
  scenarios.run(main, autostart: false, () => {
    first = start("newt")
    press(first, "p\t" + "\t".repeat(8) + "\t\t\t\tp".repeat(3) + "\t".repeat(5) + "llls", "Saved")
    first.type_text("q")
    expect first.wait_for_exit(1s) == 0
    carried = saved_in("newt")
    expect carried.pose.shift.x == 39 and carried.pins.keys().sorted() == [11, 15, 19, 23]

    press(start("newt"), "\thhhs", "Saved")
    back = saved_in("newt")
    expect back.pose.shift.x == 0 and back.pose.shift.y == 0 and back.pins == carried.pins
  })
}

test "a root can be taken back when there's nothing else to undo" with scenarios {
  scenarios.run(main, autostart: false, () => {
    first = start("square")
    press(first, "N LL JJ HH s", "Saved")
    first.type_text("q")
    expect first.wait_for_exit(1s) == 0

    second = start("square")
    press(second, "2 u", "Took back the root.")
    press(second, "L ", "That's the root.")
    expect screen(second).contains("There are no bones")
  })
}

test "two windows on one folder don't overwrite each other without asking" with scenarios {
  scenarios.run(main, autostart: false, () => {
    (first, second) = (start("newt"), start("newt"))
    press(first, "a", "unsaved")
    press(second, "aa", "unsaved")
    first.type_text("s")
    second.type_text("s")
    expect becomes_true(5s, () => [first, second].any(one => screen(one).contains("Replace it?")))

    (asked, kept, replaced) = if screen(first).contains("Replace") {
      (first, 2, 1)
    } else {
      (second, 1, 2)
    }

    expect saved_in("newt").sheet.size == kept
    press(asked, "y", "Saved")
    expect saved_in("newt").sheet.size == replaced
  })
}

// The dialog breaks its line here.
const replacing_question = "This new creature will replace the saved"

fn files_in(folder: Str) -> List<Text?> {
  ["puppet.json", "sheet.svg"].map(name => read_file("{folder}/{name}"))
}

test "a new creature replaces the saved puppet only once she has agreed" with scenarios {
  scenarios.run(main, autostart: false, () => {
    running = start("newt")
    press(running, "Kas", "Saved")
    before = files_in("newt")
    press(
      running,
      "N",
      "Here's a blank page. Saving it replaces the saved puppet. Press u to go back.",
    )

    press(running, " LL JJ s", replacing_question)
    expect screen(running).contains("puppet and its sheet.")
    expect screen(running).contains("Replace it?")
    running.type_text("\x1b")
    expect becomes_true(5s, () => not screen(running).contains("Replace it?"))
    expect files_in("newt") == before and screen(running).contains("(unsaved)")

    press(running, "sy", "Saved")
    expect saved_in("newt").corners.size == 3 and saved_in("newt").bone_count() == 0
    press(running, "HH ", "(unsaved)")
    press(running, "s", "Saved")
    expect saved_in("newt").corners.size == 4
  })
}

test "a new creature in an empty folder is saved without a question" with scenarios {
  scenarios.run(main, autostart: false, () => {
    running = start("newt")
    press(running, "N", "Here's a blank page. Press u to get the puppet back.")
    press(running, " LL JJ s", "Saved")
  })
}

test "saving asks unless N has been undone, even from the Quit dialog" with scenarios {
  (keys, answer) =
    each(("Nu3as", "Saved"), ("NuUs", replacing_question), ("Nqs", replacing_question))
  scenarios.run(main, autostart: false, () => {
    write_file("newt/puppet.json", storage.encode(gecko()))
    press(start("newt"), keys, answer)
    expect saved_in("newt").corners == gecko().corners
  })
}

test "undoing past an N that has been saved doesn't ask, but redoing it does" with scenarios {
  scenarios.run(main, autostart: false, () => {
    write_file("newt/puppet.json", storage.encode(gecko()))
    running = start("newt")
    press(running, "N LL JJ sy", "Saved")
    expect saved_in("newt").corners.size == 3
    press(running, "uuuu", "(unsaved)")
    press(running, "s", "Saved")
    expect saved_in("newt") == gecko()
    press(running, "UUUUs", replacing_question)
  })
}

test "agreeing to a save from the Quit dialog saves, and doesn't quit" with scenarios {
  scenarios.run(main, autostart: false, () => {
    write_file("newt/puppet.json", storage.encode(gecko()))
    running = start("newt")
    press(running, "Nqsy", "Saved")
    expect saved_in("newt") == Puppet.blank() and running.wait_for_exit(1s) is none
    running.type_text("q")
    expect running.wait_for_exit(1s) == 0
  })
}

test "a new creature is saved without a question if the saved puppet has gone" with scenarios {
  scenarios.run(main, autostart: false, () => {
    write_file("newt/puppet.json", storage.encode(gecko()))
    running = start("newt")
    press(running, "N", "Saving it replaces the saved puppet.")
    scenarios.remove_file("newt/puppet.json")
    press(running, "s", "Saved")
    expect saved_in("newt") == Puppet.blank()
  })
}

test "agreeing to replace her own puppet doesn't replace one that another window has just saved"
    with scenarios {
  scenarios.run(main, autostart: false, () => {
    write_file("newt/puppet.json", storage.encode(gecko()))
    (first, second) = (start("newt"), start("newt"))
    press(first, "Ns", replacing_question)
    press(second, "as", "Saved")
    press(first, "y", "Something else has saved")
    expect saved_in("newt").sheet.size == 1
    press(first, "y", "Saved")
    expect saved_in("newt") == Puppet.blank()
  })
}

test "a new creature is asked about again if its save failed" with scenarios {
  scenarios.run(main, autostart: false, () => {
    write_file("newt/puppet.json", storage.encode(gecko()))
    running = start("newt")
    press(running, "Ns", replacing_question)
    scenarios.main_host().edit_disk(disk => disk.free_bytes = 0)
    press(running, "y", "Not saved")
    press(running, "s", replacing_question)
  })
}

test "Ctrl-C keeps a blank page apart from the saved puppet" with scenarios {
  scenarios.run(main, autostart: false, () => {
    write_file("newt/puppet.json", storage.encode(gecko()))
    running = start("newt")
    running.type_text("N\x03")
    expect running.wait_for_exit(5s) == 130
    expect saved_in("newt") == gecko() and saved_in("newt/unsaved-1") == Puppet.blank()
  })
}

test "a file that isn't a puppet is left alone" with scenarios {
  scenarios.run(main, autostart: false, () => {
    write_file("newt/puppet.json", "shopping list")
    result = run_command("newt")
    expect result.exit_code == 1 and result.stderr.contains("puppet.json is damaged")
    expect read_file("newt/puppet.json") == "shopping list"
  })
}

test "a save that fails says so" with scenarios {
  scenarios.run(main, autostart: false, () => {
    running = start("newt")
    press(running, "a", "unsaved")
    scenarios.main_host().edit_disk(disk => disk.free_bytes = 0)
    press(running, "s", "Not saved")
    expect screen(running).contains("unsaved")
    press(running, "qs5", "▶ pose 1")
  })
}

fn set_mode(path: Path, mode: Int) {
  scenarios.main_host().edit_disk(disk => with Fs, Disk, FileInfo, FileControl = edit disk {
    file_details.chmod(path, mode) catch e { panic("{e}") }
  })
}

test "a folder that can't be written is pointed out at the start, until a save succeeds"
    with scenarios {
  folder = "class/".repeat(each(0, 30)) + "newt"
  path = system.any_path(folder)
  scenarios.run(main, autostart: false, () => {
    write_file("{folder}/notes", "This folder is the teacher's.")
    set_mode(path, 0o555)
    running = start(folder)
    press(running, "", "Can't save here: access is denied")
    expect screen(running).contains("(can't save)") and not screen(running).contains("(unsaved)")
    press(running, "KK", "(can't save) (unsaved)")
    press(running, "s", "Not saved: access is denied")
    expect screen(running).contains("(can't save) (unsaved)")

    set_mode(path, 0o755)
    press(running, "s", "Saved")
    expect not screen(running).contains("(can't save)")
      and not screen(running).contains("(unsaved)")
  })
}

fn on_disk() -> (Map<Text, List<u8>>, Map<Text, Bool>) {
  scenarios.main_host().edit_disk(disk => (copy disk.files, copy disk.folders))
}

test "starting and quitting leaves the disk as it was, with no warning" with scenarios {
  scenarios.run(main, autostart: false, () => {
    if each(false, true) {
      write_file("newt/puppet.json", storage.encode(Puppet.blank()))
    }

    before = on_disk()
    windows = List.filled_by(each(1, 3), _ => start("newt"))
    for running in windows {
      press(running, "", "q quit")
      expect not screen(running).contains("an't save")
      running.type_text("q")
      expect running.wait_for_exit(1s) == 0
    }

    expect on_disk() == before
  })
}

test "a long path doesn't hide that there are unsaved changes" with scenarios {
  scenarios.run(main, autostart: false, () => {
    press(start("Documents/graphics/week-3/newt"), "a", "(unsaved)")
  })
}

test "the screen says what isn't saved, and why, however long the path is" with scenarios {
  folder = "class/".repeat(each(0, 4, 12, 30)) + "newt"
  scenarios.run(main, autostart: false, () => {
    write_file("{folder}/sheet.svg/notes", "A folder is in the picture's way.")
    running = start(folder)
    press(running, "a", "(unsaved)")
    press(running, "s", "its picture isn't")
    expect screen(running).contains("it's a folder") and not screen(running).contains("(unsaved)")

    scenarios.main_host().edit_disk(disk => disk.free_bytes = 0)
    press(running, "as", "Not saved")
    expect screen(running).contains("full") and screen(running).contains("(unsaved)")
  })
}

test "Ctrl-C isn't a success" with scenarios {
  scenarios.run(main, autostart: false, () => {
    running = start("")
    press(running, "", "q quit")
    running.type_text("\x03")
    expect running.wait_for_exit(1s) == 130
  })
}

test "it says so if there's no terminal" with scenarios {
  scenarios.run(main, autostart: false, () => {
    result = run_command("")
    expect result.exit_code == 1 and result.stderr.contains("can't use the terminal")
  })
}

test "the terminal is put back after q, and after SIGTERM"
    with Env = FakeEnv.new(),
      Fs, Disk, FileInfo, FileControl = FakeDisk.new(),
      Log = FakeLog.new(),
      Signals = FakeSignals.new(),
      Stdin = FakeStdin { input: [], stays_open: true },
      Stdout, Console = FakeStdout.new(),
      Terminal = FakeTerminal.new() {
  run_as_written()  // If the key or the signal were lost, the program would rightly keep running.
  Stdin.after(1s, "q")
  expect main() == 0 and Terminal.mode is :normal

  Signals.after(1s, :term)
  _ = main()
  expect Terminal.mode is :normal and Signals.exit_signal == :term
}

test "q asks about unsaved changes" with scenarios {
  scenarios.run(main, autostart: false, () => {
    (discarding, saving) = (start("one"), start("two"))
    press(discarding, "aq", "aren't saved")
    discarding.type_text("d")
    expect discarding.wait_for_exit(1s) == 0 and read_file("one/puppet.json") is none

    press(saving, "aq", "aren't saved")
    saving.type_text("s")
    expect saving.wait_for_exit(5s) == 0 and saved_in("two").sheet.size == 1
  })
}

test "changes that are cut off are kept apart from the saved puppet" with scenarios {
  scenarios.run(main, autostart: false, () => {
    first = start("newt")
    press(first, "s", "Saved")
    press(first, "a", "Added pose 1")
    first.signal(:hup)
    _ = first.wait_for_exit(5s)

    second = start("newt")
    press(second, "aa", "Added pose 2")
    second.type_text("\x03")
    expect second.wait_for_exit(5s) == 130
    expect ["newt", "newt/unsaved-1", "newt/unsaved-2"].map(folder => saved_in(folder).sheet.size)
      == [0, 1, 2]
  })
}

test "changes that are cut off pass over a file and a link to nothing" with scenarios {
  scenarios.run(main, autostart: false, () => {
    write_file("newt/unsaved-1", "shopping list")
    scenarios.main_host().edit_disk(disk => with Fs, Disk, FileInfo, FileControl = edit disk {
      file_details.make_symlink("nowhere", at: "newt/unsaved-2") catch e { panic("{e}") }
    })

    running = start("newt")
    press(running, "Ka", "Added pose 1")
    running.type_text("\x03")
    expect running.wait_for_exit(5s) == 130
    expect (running.terminal_output() + running.stderr()).contains("changes are in newt/unsaved-3")
    expect saved_in("newt/unsaved-3").sheet.size == 1
    expect read_file("newt/unsaved-1") == "shopping list"
    scenarios.main_host().edit_disk(disk => with Fs, Disk, FileInfo, FileControl = edit disk {
      expect (file_details.link_target("newt/unsaved-2") catch _ { [] }) == "nowhere".bytes
    })
  })
}

test "every way of stopping keeps the puppet, without a name that's half typed" with scenarios {
  (signal, exit_code) =
    each((none, 130), (some(SignalKind.hup), 129), (:int, 130), (:quit, 131), (:term, 143))
  scenarios.run(main, autostart: false, () => {
    scenarios.main_host().edit_disk(disk => with Fs, Disk, FileInfo, FileControl = edit disk {
      Fs.folders["newt/pics"] = true
      file_details.make_symlink("pics", at: "newt/unsaved-1") catch e { panic("{e}") }
      expect Fs.is_folder("newt/pics")
    })

    running = start("newt")
    press(running, "Kanab", "keep the old name")
    if signal is some(kind) { running.signal(kind) } else { running.type_text("\x03") }
    expect running.wait_for_exit(5s) == exit_code
    expect on_disk().0.keys().filter(path => path.contains("newt/"))
      == ["newt/unsaved-2/puppet.json"]
    kept = saved_in("newt/unsaved-2")
    expect kept.sheet.size == 1 and kept.skeleton == gecko().skeleton
  })
}

test "two windows that are closed at once each keep their own changes" with scenarios {
  scenarios.run(main, autostart: false, () => {
    (first, second) = (start("newt"), start("newt"))
    press(first, "a", "Added pose 1")
    press(second, "aa", "Added pose 2")
    for running in [first, second] { running.signal(:hup) }
    for running in [first, second] { _ = running.wait_for_exit(5s) }
    expect [1, 2].map(number => saved_in("newt/unsaved-{number}").sheet.size).sorted() == [1, 2]
  })
}

test "with nothing unsaved, no way of stopping writes anything" with scenarios {
  (keys, signal) = (each("", "\x03\x03"), each(stop_signals))
  scenarios.run(main, autostart: false, () => {
    before = on_disk()
    running = start("newt")
    press(running, "au5", "The sheet is empty")
    running.type_text(keys)
    running.signal(signal)
    expect running.wait_for_exit(5s) is not none and on_disk() == before
  })
}

test "whatever fails during a save, the folder has the old puppet or the new one" with scenarios {
  scenarios.run(main, autostart: false, () => {
    write_file("newt/puppet.json", storage.encode(Puppet.blank()))
    running = start("newt")
    press(running, " ", "unsaved")
    simulate(() => {
      running.type_text("s")
      _ = becomes_true(5s, () => screen(running).contains("Saved"))
    })

    was_told = screen(running).contains("Saved")
    corner_count = saved_in("newt").corners.size
    expect corner_count == 1 or (corner_count == 0 and not was_told)
  })
}
