// Every version of the puppet, for undo and redo.
import ./puppet { Puppet }

pub type History {
  past: List<Frozen<Puppet>> = [],
  pub readonly present: Frozen<Puppet>,
  future: List<Frozen<Puppet>> = [],
  // Changes join one step until `end_step`, so that a whole drag is undone at once.
  is_mid_step: Bool = false,
  // The positions at which she asked for a blank page, even if it was blank already.
  blank_pages: Set<Size> = Set(),
}
  // A step that's under way can be undone, and has ended redo.
  claim if @is_mid_step { not @past.is_empty() and @future.is_empty() }

// The puppets that undo and redo pass through, from the oldest to the newest.
pub spec fn History.versions(self) -> [Frozen<Puppet>] { @past + [@present] + @future.reversed() }

// Where the present is among them, which is how many steps can be undone.
pub spec fn History.position(self) -> Int { @past.size }

pub spec fn History.is_in_step(self) -> Bool { @is_mid_step }

pub spec fn History.is_same_as(self, before: History) -> Bool {
  identical(@versions(), before.versions()) and @position() == before.position()
}

// If the puppet has changed, it's now the newest version. It comes right after the one that was
// present, or if it `joins` that one's step, takes its place.
pub spec fn History.records_change_from(self, before: History, joins: Bool) -> Bool {
  if @present == before.present { return @is_same_as(before) }
  kept = if joins { before.position() } else { before.position() + 1 }
  @position() == kept and identical(@versions(), before.versions()[..kept] + [@present])
}

pub spec fn History.is_one_step_after(self, before: History) -> Bool {
  identical(@past, before.past + [before.present]) and @future.is_empty()
}

// All that undo could go back to is still there, as far as the first version.
pub spec fn History.keeps_past_of(self, before: History) -> Bool {
  before.past.is_prefix_of(@versions()) and identical(@versions()[0], before.versions()[0])
}

pub fn History.new(take puppet: Puppet) -> History {
  claim result.versions().size == 1 and result.present.value == old puppet

  History { present: Frozen.of(puppet) }
}

// A change that leaves the puppet as it was isn't recorded.
pub fn History.change(edit self, apply: fn(edit Puppet)) {
  claim @records_change_from(old self, joins: (old self).is_in_step())
  claim @is_in_step() == ((old self).is_in_step() or @present != old @present)

  var changed = copy @present.value
  apply(edit changed)
  if changed == @present.value { return }
  previous = replace(edit @present, Frozen.of(changed))
  if not @is_mid_step { @past.push(previous) }
  @future.clear()
  @blank_pages.retain(at => at < @past.size)
  @is_mid_step = true
}

// Like any change, it isn't a step if the page was blank already.
pub fn History.clear_page(edit self) {
  @change(puppet => puppet = Puppet.blank())
  @blank_pages.add(@past.size)
}

// Whether she asked for a blank page at the present version.
pub fn History.is_at_blank_page(self) -> Bool { @blank_pages.has(@past.size) }

pub fn History.undo_count(self) -> Size { @past.size }

pub fn History.end_step(edit self) {
  claim @is_same_as(old self) and not @is_in_step()

  @is_mid_step = false
}

// Returns false if there's nothing to undo.
pub fn History.undo(edit self) -> Bool {
  claim result == ((old self).position() > 0)
  claim identical(@versions(), (old self).versions()) and not @is_in_step()
  claim @position() == (old self).position() - if result { 1 } else { 0 }

  earlier = @past.pop() else return false
  @future.push(replace(edit @present, earlier))
  @is_mid_step = false
  true
}

// Returns false if there's nothing to redo.
pub fn History.redo(edit self) -> Bool {
  claim result == ((old self).position() < (old self).versions().size - 1)
  claim identical(@versions(), (old self).versions())
  claim @position() == (old self).position() + if result { 1 } else { 0 }

  later = @future.pop() else return false
  @past.push(replace(edit @present, later))
  @end_step()
  true
}
