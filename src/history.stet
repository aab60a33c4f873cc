// Every version of the puppet, for undo and redo.
import ./puppet { Puppet }

pub type History {
  past: List<Frozen<Puppet>> = [],
  pub readonly present: Frozen<Puppet>,
  future: List<Frozen<Puppet>> = [],
  // Changes join one step until `end_step`, so that a whole drag is undone at once.
  is_mid_step: Bool = false,
}

pub fn History.new(take puppet: Puppet) -> History { History { present: Frozen.of(puppet) } }

// A change that leaves the puppet as it was isn't recorded.
pub fn History.change(edit self, apply: fn(edit Puppet)) {
  var changed = copy @present.value
  apply(edit changed)
  if changed == @present.value { return }
  previous = replace(edit @present, Frozen.of(changed))
  if not @is_mid_step { @past.push(previous) }
  @future.clear()
  @is_mid_step = true
}

pub fn History.end_step(edit self) { @is_mid_step = false }

// Returns false if there's nothing to undo.
pub fn History.undo(edit self) -> Bool {
  earlier = @past.pop() else return false
  @future.push(replace(edit @present, earlier))
  @end_step()
  true
}

// Returns false if there's nothing to redo.
pub fn History.redo(edit self) -> Bool {
  later = @future.pop() else return false
  @past.push(replace(edit @present, later))
  @end_step()
  true
}
