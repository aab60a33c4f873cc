// bones [FOLDER]
//
// A studio for flat puppets, on the terminal.
import cli
import io
import ./app { App }
import ./stopping { run_on_screen }
import ./storage

// Draw a flat creature, lay bones inside it, and pose it.
data Options {
  folder: cli.File?,  // where the puppet is kept, which is ./puppet if this is left out
}

Options is cli.Cli { folder as "FOLDER" }

fn main() -> u8 {
  options = cli.read<Options>("bones") catch e { return cli.report(e) }
  folder: Path = if options.folder is some(named) { named.path() } else { "puppet" }
  var app = App.open(folder) catch e {
    return match e {
      io.Error(error) => io.report(1, "bones: {error}")
      storage.Damaged(damage) => io.report(1, "bones: puppet.json is damaged: {damage.reason}")
    }
  }

  outcome = run_on_screen(edit app, folder) catch e {
    return io.report(1, "bones: can't use the terminal: {e}")
  }

  outcome.exit_code
}
