// These tests draw runs of keys, and compare what each save does with a plain model of the rule:
// a new creature never replaces a saved puppet unless she has agreed to it.
import io
import system { FakeDisk }
import ./geometry { spot }
import ./puppet { Puppet }
import ./storage
import ./tester { Tester }

with Fs, Disk, FileInfo, FileControl = FakeDisk.new()

const new_creature_question = "This new creature will replace"
const changed_elsewhere_question = "Something else has saved a puppet"

// A step that can be undone. `is_recent` if its N was pressed or redone since the last save.
data Step { has_n: Bool = false, is_recent: Bool = false }

type Desk {
  tester: Tester,
  // The first stands for the puppet that was opened.
  steps: List<Step> = [Step {}],
  position: Size = 0,
  is_changed_elsewhere: Bool = false,
}

fn puppet_file() -> List<u8>? { Fs.files.get("puppet/puppet.json") }

// Removing its one corner leaves a blank page that isn't a new creature.
fn dot(x: Int) -> Puppet {
  var puppet = Puppet.blank()
  puppet.set_corners([spot(x, 500)])
  puppet
}

// The keys are a step if they change the puppet.
fn Desk.work(edit self, typed: Str) -> Text {
  before = copy @tester.app.studio.puppet()
  screen = @tester.type_keys(typed)
  if @tester.app.studio.puppet() != before {
    @position += 1
    @steps.truncate(@position)
    @steps.push(Step {})
  }

  screen
}

fn Desk.press_n(edit self) {
  expect @work("N").contains(
    if puppet_file() is none {
      "Here's a blank page. Press u to get the puppet back."
    } else {
      "Here's a blank page. Saving it replaces the saved puppet. Press u to go back."
    }
  )

  @steps[@position] = Step { has_n: true, is_recent: true }
}

fn Desk.undo(edit self) {
  _ = @tester.type_keys("u")
  if @position > 0 { @position -= 1 }
}

fn Desk.redo(edit self) {
  _ = @tester.type_keys("U")
  if @position + 1 == @steps.size { return }
  @position += 1
  @steps[@position].is_recent = @steps[@position].has_n
}

fn Desk.question_due(self) -> Text? {
  if puppet_file() is none { return none }
  if @is_changed_elsewhere { return changed_elsewhere_question }
  if @steps[..@position + 1].any(step => step.is_recent) { new_creature_question } else { none }
}

fn Desk.save(edit self, agrees: Bool) {
  (files, due) = (copy Fs.files, @question_due())
  var screen = @tester.type_keys("s")
  if due is some(question) {
    expect screen.contains(question) and Fs.files == files
    screen = @tester.type_keys(if agrees { "y" } else { "\x1b" })
  }

  expect not screen.contains("Replace it?")
  if due is not none and not agrees {
    expect Fs.files == files
    return
  }

  expect puppet_file() == storage.encode(@tester.app.studio.puppet()).into_bytes()
  for edit step in @steps { step.is_recent = false }
  @is_changed_elsewhere = false
}

type Deed = press_n | draw | erase | undo | redo | save(Bool) | change_file | remove_file

fn Desk.play(edit self, deeds: [Deed]) {
  for number, deed in deeds {
    match deed {
      :press_n => @press_n()
      :draw => _ = @work("l ")
      :erase => _ = @work("x")
      :undo => @undo()
      :redo => @redo()
      :save(agrees) => @save(agrees)
      :change_file => {
        Fs.write_file("puppet/puppet.json", storage.encode(dot(number + 1)))
        @is_changed_elsewhere = true
      }
      :remove_file => io.remove("puppet/puppet.json")
    }
  }
}

fn Desk.open(puppet: Puppet) -> Desk {
  Fs.write_file("puppet/puppet.json", storage.encode(puppet))
  Desk { tester: Tester.open((80, 7)) }
}

type Deeds = List<Deed> where it.size <= 30

test "a save asks just when the rule says to, and writes nothing until she agrees" (
  is_blank: Bool,
  deeds: Deeds,
) {
  var desk = Desk.open(if is_blank { Puppet.blank() } else { dot(0) })
  desk.play(deeds)
  desk.save(agrees: false)
}

// Drawn runs seldom go back and forth over one N.
test "after every short run of keys, a save asks just when the rule says to" {
  set_time_limit(120s)
  deeds: List<Deed> = [:press_n, :erase, :undo, :redo, :save(true)]
  var desk = Desk.open(dot(0))
  desk.play(List.filled_by(5, _ => each(deeds)))
  desk.save(agrees: false)
}
