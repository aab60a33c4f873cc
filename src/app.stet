// Everything that the screen shows: the studio, how it stands with the disk, and any question
// that's being asked over it.
import io
import ./puppet { Puppet }
import ./sample { gecko }
import ./storage { ChangedElsewhere, Contents }
import ./studio { Action, Studio }

pub type Question = name | overwrite | replace_with_new | quit

pub data App {
  studio: Studio,
  // The puppet as it was last opened or saved, and what its file held then.
  saved: Frozen<Puppet>,
  on_disk: Contents,
  // The folder couldn't be written at the start, and no save has succeeded since.
  cannot_save: Bool = false,
  question: Question? = none,
  typed_name: Text = "",
}

pub fn App.new(take puppet: Puppet, take on_disk: Contents = none) -> App {
  App { saved: Frozen.of(puppet), studio: Studio.new(puppet), on_disk }
}

pub fn App.open(folder: Path) -> App {
  var app = App.load(folder)
  storage.check_can_save(folder) catch e {
    app.cannot_save = true
    app.studio.say("Can't save here: {e.reason}")
  }

  app
}

// A folder that has no puppet starts with the gecko.
fn App.load(folder: Path) -> App {
  on_disk = storage.read_puppet(folder)
  if on_disk is some(bytes) { return App.new(storage.decode(bytes.value), on_disk) }
  var app = App.new(gecko())
  app.studio.say("Pull the gecko's finger with the arrows, or press N to draw your own creature.")
  app
}

pub fn App.has_changes(self) -> Bool { @studio.puppet() != @saved.value }

pub fn App.act(edit self, action: Action, folder: Path) {
  proved require action.suits(@studio.tool)

  @studio.act(action)
  if action is :clear_page and storage.may_have_puppet(folder) {
    @studio.say("Here's a blank page. Saving it replaces the saved puppet. Press u to go back.")
  }
}

pub fn App.ask_for_name(edit self) {
  if @studio.selected_name() is none { return @studio.say("Select a bone or a pose to name.") }
  (@question, @typed_name) = (:name, "")
}

// Returns whether both files were saved. If they weren't, it says why or asks what to do.
// `has_agreed` says that she has just agreed to replace the saved puppet.
pub fn App.save(edit self, folder: Path, has_agreed: Bool = false) -> Bool {
  // Her work counts as saved only once the write has succeeded.
  claim if result or @saved != old @saved or @cannot_save != old @cannot_save {
    storage.save_puppet(folder, (old @studio).puppet(), _) returned _
      and not @has_changes()
      and not @cannot_save
  }

  claim @studio.puppet() == (old @studio).puppet()

  // Unless she has agreed, a new creature is written only if the folder turns out to have no
  // puppet.
  claim before storage.save_puppet(_, _, expected) {
    if (old @studio).has_new_creature() and not has_agreed {
      storage.read_puppet(folder) returned none and expected is none
    }
  }

  claim if @studio.has_new_creature() != (old @studio).has_new_creature() {
    storage.save_puppet(folder, (old @studio).puppet(), _) returned _
  }

  @question = none
  if @studio.has_new_creature() and not has_agreed {
    found = storage.read_puppet(folder) catch e {
      @studio.say("Not saved: {explained(e)}")
      return false
    }

    if found is not none {
      @question = if found == @on_disk { :replace_with_new } else { :overwrite }
      return false
    }

    @on_disk = none
  }

  @on_disk = storage.save_puppet(folder, @studio.puppet(), @on_disk) catch e {
    match e {
      ChangedElsewhere(_) => @question = :overwrite
      io.Error(error) => @studio.say("Not saved: {explained(error)}")
    }

    return false
  }

  (@saved, @cannot_save) = (Frozen.of(@studio.puppet()), false)
  @studio.mark_saved()
  storage.save_sheet(folder, @saved.value) catch e {
    @studio.say("The puppet is saved, but its picture isn't: {explained(e)}")
    return false
  }

  @studio.say("Saved puppet.json and sheet.svg in {folder.display()}.")
  true
}

// Saves over whatever somebody else has put in the folder.
pub fn App.overwrite(edit self, folder: Path) {
  @question = none
  @on_disk = storage.read_puppet(folder) catch e { return @studio.say("Not saved: {explained(e)}") }
  _ = @save(folder, has_agreed: true)
}

// The reason comes first, since the screen cuts off a long path.
fn explained(error: io.Error) -> Text { "{error.reason} ({error.path})" }
