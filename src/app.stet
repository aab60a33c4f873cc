// Everything that the screen shows: the studio, and any question that's being asked over it.
import ./puppet { Puppet }
import ./studio { Studio }

pub type Question = name

pub data App { studio: Studio, question: Question? = none, typed_name: Text = "" }

pub fn App.new(take puppet: Puppet) -> App { App { studio: Studio.new(puppet) } }

pub fn App.ask_for_name(edit self) {
  if @studio.selected_name() is none { return @studio.say("Select a bone or a pose to name.") }
  (@question, @typed_name) = (:name, "")
}
