import file_details
import system { FakeDisk }

with Fs, Disk, FileInfo, FileControl = FakeDisk.new()

const folder = "class/week/newt"

// The deepest part of the puppet's path that's there at the start.
table Deepest | path: Str {
  class       | "class"
  week        | "class/week"
  newt        | "class/week/newt"
  puppet_file | "class/week/newt/puppet.json"
}

type Obstacle = nothing | read_only | full_disk | file_in_the_way | broken_link

fn set_up(deepest: Deepest, obstacle: Obstacle) {
  path = system.any_path(deepest.path)
  if deepest is :puppet_file {
    Fs.write_file(deepest.path, storage.encode(Puppet.blank()))
  } else {
    match obstacle {
      :file_in_the_way => Fs.write_file(deepest.path, "notes")
      :broken_link => {
        io.make_folders(path)
        io.remove(path)
        file_details.make_symlink("nowhere", at: path)
      }
      else => io.make_folders(path)
    }
  }

  if obstacle is :read_only { file_details.chmod(path, 0o555) }
  if obstacle is :full_disk { Fs.free_bytes = 0 }
}

test "the start warns just if saving would fail, gives the reason, and leaves the files alone" {
  set_up(each(Deepest.all), each(Obstacle.all))
  (files, was_there) = (copy Fs.files, Fs.is_folder(folder))
  var app = App.open(folder)
  (first_message, was_marked) = (copy app.studio.message, app.cannot_save)
  expect Fs.files == files and Fs.is_folder(folder) == was_there
  expect app.studio.puppet()
    == if files.has("{folder}/puppet.json") { Puppet.blank() } else { gecko() }

  app.studio.act(:sheet(:keep))
  if app.save(folder) {
    expect not first_message.contains("Can't save") and not was_marked
  } else {
    reason = app.studio.message.trim_prefix("Not saved: ").cut('(').0.trim()
    expect first_message == "Can't save here: {reason}" and was_marked and app.cannot_save
  }
}
