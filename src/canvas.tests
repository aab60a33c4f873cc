const white = rgb(255, 255, 255)

fn Canvas.text(self) -> Text {
  var frame = Frame.new((@columns, @rows))
  @put_on(edit frame)
  frame.text().trim_end()
}

test "a line is drawn in dots" {
  var canvas = Canvas.new(2, 1)
  canvas.line(point(0.5, 0.5), point(3.5, 3.5), white)
  expect canvas.text() == "⠑⢄"
}

test "what falls outside the canvas is left out" {
  var canvas = Canvas.new(2, 1)
  canvas.line(point(-50.5, 0.5), point(50.5, 0.5), white)
  canvas.plot(point(1.0, -0.5), white)
  canvas.mark(point(1.0, 4.0), 'x', white)
  expect canvas.text() == "⠉⠉"
}

test "a mark hides its cell's dots" {
  var canvas = Canvas.new(2, 1)
  canvas.mark(point(0.0, 0.0), 'o', white)
  canvas.line(point(0.5, 0.5), point(3.5, 0.5), white)
  expect canvas.text() == "o⠉"
}
