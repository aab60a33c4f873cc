// Everything that the screen shows: the studio, how it stands with the disk, and any question
// that's being asked over it.
import io
import ./puppet { Puppet }
import ./sample { gecko }
import ./storage { ChangedElsewhere, Contents }
import ./studio { Studio }

// What a save would destroy, and so has to ask about.
pub type Loss =
  // The puppet that she opened or saved, when she has begun a new creature since.
  | own_puppet
  // Whatever another window or program has put in the folder.
  | outside_change

pub type Question = name | replace(Loss) | quit

// The save would replace her own puppet with a new creature, and she hasn't agreed to that.
data NotAgreed {}

pub data App {
  studio: Studio,
  // The puppet as it was last opened or saved.
  saved: Frozen<Puppet>,
  // What puppet.json is known to hold. Finding anything else there means an outside change.
  on_disk: Contents,
  // The folder couldn't be written at the start, and no save has succeeded since.
  cannot_save: Bool = false,
  question: Question? = none,
  typed_name: Text = "",
}

pub fn App.new(take puppet: Puppet, take on_disk: Contents = none) -> App {
  App { saved: Frozen.of(puppet), studio: Studio.new(puppet), on_disk }
}

pub fn App.open(folder: Path) -> App {
  var app = App.load(folder)
  storage.check_can_save(folder) catch e {
    app.cannot_save = true
    app.studio.say("Can't save here: {e.reason}")
  }

  app
}

// A folder that has no puppet starts with the gecko.
fn App.load(folder: Path) -> App {
  on_disk = storage.read_puppet(folder)
  if on_disk is some(bytes) { return App.new(storage.decode(bytes.value), on_disk) }
  var app = App.new(gecko())
  app.studio.say("Pull the gecko's finger with the arrows, or press N to draw your own creature.")
  app
}

pub fn App.has_changes(self) -> Bool { @studio.puppet() != @saved.value }

// The studio can't say what a blank page means for the saved puppet, since it doesn't see the disk.
pub fn App.clear_page(edit self, folder: Path) {
  @studio.act(:clear_page)
  advice = if storage.may_have_puppet(folder) {
    "Saving it replaces the saved puppet. Press u to go back."
  } else {
    "Press u to get the puppet back."
  }

  @studio.say("Here's a blank page. {advice}")
}

pub fn App.ask_for_name(edit self) {
  if @studio.selected_name() is none { return @studio.say("Select a bone or a pose to name.") }
  (@question, @typed_name) = (:name, "")
}

// Returns whether both files were saved. If they weren't, it says why or asks what to do.
// `agreed` is the loss that she has just agreed to, if any.
pub fn App.save(edit self, folder: Path, agreed: Loss? = none) -> Bool {
  // Her work counts as saved only once the write has succeeded.
  claim if result or @saved != old @saved or @cannot_save != old @cannot_save {
    storage.save_puppet(folder, (old @studio).puppet(), _) returned _
      and not @has_changes()
      and not @cannot_save
  }

  claim @studio.puppet() == (old @studio).puppet()

  // Unless she has agreed, a new creature is written only if the folder turns out to have no
  // puppet.
  claim before storage.save_puppet(_, _, expected) {
    if (old @studio).has_new_creature() and agreed is none {
      storage.read_puppet(folder) returned none and expected is none
    }
  }

  claim if @studio.has_new_creature() != (old @studio).has_new_creature() {
    storage.save_puppet(folder, (old @studio).puppet(), _) returned _
  }

  @question = none
  @save_puppet(folder, agreed) catch e {
    match e {
      NotAgreed(_) => @question = :replace(:own_puppet)
      ChangedElsewhere(_) => @question = :replace(:outside_change)
      io.Error(error) => @studio.say("Not saved: {explained(error)}")
    }

    return false
  }

  storage.save_sheet(folder, @saved.value) catch e {
    @studio.say("The puppet is saved, but its picture isn't: {explained(e)}")
    return false
  }

  @studio.say("Saved puppet.json and sheet.svg in {folder.display()}.")
  true
}

// Writes puppet.json, unless that would destroy something that she hasn't agreed to lose.
fn App.save_puppet(edit self, folder: Path, agreed: Loss?) {
  match agreed {
    none => if @studio.has_new_creature() { @check_folder_has_no_puppet(folder) }
    // She agreed to lose only the puppet that she knows of, so an outside change still stops it.
    some(:own_puppet) => {}
    some(:outside_change) => @on_disk = storage.read_puppet(folder)
  }

  @on_disk = storage.save_puppet(folder, @studio.puppet(), expected: @on_disk)
  (@saved, @cannot_save) = (Frozen.of(@studio.puppet()), false)
  @studio.mark_saved()
}

fn App.check_folder_has_no_puppet(edit self, folder: Path) {
  if storage.read_puppet(folder) is some(found) {
    storage.check_unchanged(found.value, expected: @on_disk)
    fail NotAgreed {}
  }

  // The puppet that she knew of has gone. If it comes back before the write, it's an outside change
  // like any other, and so isn't replaced unasked.
  @on_disk = none
}

// The reason comes first, since the screen cuts off a long path.
fn explained(error: io.Error) -> Text { "{error.reason} ({error.path})" }
