import ./helpers { sleeve }

fn History.turn(edit self, change: Int) { @change(puppet => puppet.turn(0, change)) }

fn History.angle(self) -> Int { @present.pose.angles[0] }

test "the changes of one step are undone and redone together" {
  var history = History.new(sleeve())
  history.turn(1)
  history.end_step()
  history.turn(10)
  history.turn(100)
  expect history.undo() and history.angle() == 1
  expect history.undo() and history.angle() == 0 and not history.undo()
  expect history.redo() and history.redo() and history.angle() == 111 and not history.redo()
}

test "a change after an undo ends redo, unless it changes nothing" {
  var history = History.new(sleeve())
  history.turn(1)
  expect history.undo()
  history.turn(0)
  expect history.redo() and history.undo()
  history.turn(2)
  expect not history.redo() and history.undo() and history.angle() == 0
}
