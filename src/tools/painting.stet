// The Paint tool: changing how much the selected bone moves the skin.
part of studio

pub type PaintAction = dab(Brush) | resize_brush(Int) | next_bone_here | next_pinch | tie_afresh

// The brush's radius is so many of the cursor's steps, so it gets finer as the view zooms in.
pub type BrushSize = Int where 1 <= it <= 20

pub fn Studio.brush_radius(self) -> F64 { F64(@brush_size) * @camera.step() }

// The point of the skin that's nearest to the cursor.
pub fn Studio.nearest_point(self) -> Size? {
  @figure().outline().find_min_by(at => (at - @cursor).length())
}

fn Studio.act_on_paint(edit self, action: PaintAction) {
  match action {
    :dab(brush) => {
      @brush = brush
      @dab()
    }
    :resize_brush(change) => @brush_size = BrushSize.of(@brush_size + change) else return
    :next_bone_here => @next_bone_here()
    :next_pinch => @next_pinch()
    :tie_afresh => {
      @history.change(puppet => puppet.tie_afresh())
      @say("Every point is tied afresh, with no paint.")
    }
  }
}

fn Studio.dab(edit self) {
  if @puppet().bone_count() < 2 { return @say("It takes two bones to share a point.") }
  bone = @bone() else panic("the Paint tool keeps a bone selected")
  dab = Dab { brush: @brush, bone, center: @cursor, radius: @brush_radius() }
  var touched = 0
  @history.change(puppet => touched = dab.paint(edit puppet))
  if touched == 0 {
    @say("Only the outline takes paint, and the brush isn't touching it.")
  }
}

// The cursor stays where it is, so that one spot can be painted for several bones.
fn Studio.cycle_bone(edit self, by: Int) {
  bone = @bone() else return
  @joint = :tip((bone + by).floor_mod(@puppet().bone_count()))
}

fn Studio.next_bone_here(edit self) {
  (bone, index) = (@bone() else return, @nearest_point() else return)
  percents = @puppet().skin[index].weights.percents
  pulling = List.filled_by(percents.size, each => Size(each)).filter(each => percents[each] > 0)
  @joint = :tip(next_after(pulling, bone) else panic("some bone has a share"))
}

// Goes on around the outline, and selects the bone that pulls hardest there.
fn Studio.next_pinch(edit self) {
  figure = @figure()
  here = @nearest_point() else return @say("There's no outline yet.")
  pinches = figure.pinches(@puppet())

  // A fold can bring several points to one place, and the cursor there is taken to be on the first.
  stops = pinches.map(pinch => Size(figure.skin.find(figure.skin[pinch]) else panic("it's there")))
  stop = next_after(stops.sorted(), here) else return @say("Nothing pinches in this pose.")
  pinch = pinches[stops.find(stop) else panic("it's one of them")]
  strongest = @puppet().skin[pinch].weights.percents.find_max_by(percent => percent)
  @joint = :tip(strongest else panic("only bones make a pinch"))
  @cursor = figure.skin[pinch].point()
}

// The first of these rising numbers that's after `current`, going round at the end.
fn next_after(numbers: [Size], current: Size) -> Size? {
  numbers.first_where(number => number > current) else numbers.first()
}
