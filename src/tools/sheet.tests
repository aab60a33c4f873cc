test "a pose that's kept can be taken again, or removed" {
  expect after("..a..ar5h\r").puppet().pose.angles == [0, 100]
  expect after("..a..a5hx").puppet().sheet.map(kept => kept.name) == ["pose 2"]
  expect after("a5xx\r").tool is :sheet
}

test "the sheet's poses follow changes to the bones" {
  tightened = after(".".repeat(15) + "ar\{")
  expect tightened.puppet().sheet[0].pose.angles == [0, 700]
  expect tightened.message == "That changed 1 pose in the sheet."
  expect after("..a2J ").puppet().sheet[0].pose.angles == [0, 100, 0]
  expect after("\t\t..a\t2x").puppet().sheet[0].pose.angles == [100]
}
