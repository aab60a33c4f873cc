// Types at a studio that has no screen, for the studio's tests and the scripts in this folder.
import extra/tui { Key }
import /src/keys
import /src/studio { Studio }

pub table key_of(char: Char) -> Key {
  '\t' => :tab
  '\r' => :enter
  else => :char(char)
}

pub fn type_keys(edit studio: Studio, typed: Str) {
  for char in typed.chars {
    if keys.action_for(studio.tool, key_of(char), :plain) is some(action) { studio.act(action) }
  }
}
