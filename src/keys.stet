// Which key does what.
import extra/tui { Key, Mods, MouseAction }
import ./geometry { Point }
import ./studio { Action, Tool }

pub fn action_for(tool: Tool, key: Key, mods: Mods) -> Action? {
  common_action(key, mods) else if mods is :plain { tool_action(tool, key) } else { none }
}

// The oldest terminals don't say which button was let go.
pub fn ends_drag(act: MouseAction) -> Bool { act is :release(some(:left) | none) }

// The mouse is optional, since there's a key for all that it does.
pub fn mouse_action(act: MouseAction, at: Point) -> Action? {
  match act {
    :press(:left) => :press(at)
    :drag(:left) => :drag(at)
    :release(_) if ends_drag(act) => :release
    :scroll_up => :zoom_in
    :scroll_down => :zoom_out
    else => none
  }
}

pub const common_legend =
  "Arrows move (Shift: far)  +/- zoom  f fit  u/U undo/redo  N new  s save  q quit"

// The keys that work in every tool.
table common_action(key: Key, mods: Mods) -> Action? {
  :left or :char('h')      | :plain => :step(:left)
  :right or :char('l')     | :plain => :step(:right)
  :up or :char('k')        | :plain => :step(:up)
  :down or :char('j')      | :plain => :step(:down)
  :left or :char('H')      | _      => :leap(:left)
  :right or :char('L')     | _      => :leap(:right)
  :up or :char('K')        | _      => :leap(:up)
  :down or :char('J')      | _      => :leap(:down)
  :char('+') or :char('=') | :plain => :zoom_in
  :char('-')               | :plain => :zoom_out
  :char('f')               | :plain => :fit_view
  :char('1')               | :plain => :use(:outline)
  :char('2')               | :plain => :use(:bones)
  :char('3')               | :plain => :use(:pose)
  :char('4')               | :plain => :use(:paint)
  :char('5')               | :plain => :use(:sheet)
  :char('N')               | :plain => :clear_page
  :char('u')               | :plain => :undo
  :char('U')               | :plain => :redo
  :tab                     | :plain => :next
  :tab                     | :shift => :previous
  _                        | _      => none
}

table tool_action(tool: Tool, key: Key) -> Action? {
  :outline           | :char(' ')                          => :outline(:add)
  :outline           | :char('x') or :backspace or :delete => :outline(:remove)
  :bones             | :char(' ')                          => :bones(:add)
  :bones             | :char('x') or :backspace or :delete => :bones(:remove)
  :outline or :bones | :enter                              => :grab
  :pose              | :enter or :char(' ')                => :grab
  :pose              | :char(',')                          => :pose(:turn(:counterclockwise))
  :pose              | :char('.')                          => :pose(:turn(:clockwise))
  :bones or :pose    | :char('[')                          => :pose(:move_limit(:counterclockwise, :counterclockwise))
  :bones or :pose    | :char(']')                          => :pose(:move_limit(:counterclockwise, :clockwise))
  :bones or :pose    | :char('{')                          => :pose(:move_limit(:clockwise, :counterclockwise))
  :bones or :pose    | :char('}')                          => :pose(:move_limit(:clockwise, :clockwise))
  :pose              | :char('r')                          => :pose(:rest)
  :pose              | :char('m')                          => :pose(:mirror)
  :pose              | :char('p')                          => :pose(:toggle_pin)
  :pose              | :char('P')                          => :pose(:free_pins)
  :bones or :pose    | :char('c')                          => :toggle_coloring
  :paint             | :char(' ')                          => :paint(:dab(:more))
  :paint             | :char('x')                          => :paint(:dab(:less))
  :paint             | :char('b')                          => :paint(:dab(:blend))
  :paint             | :char('[')                          => :paint(:resize_brush(-1))
  :paint             | :char(']')                          => :paint(:resize_brush(1))
  :paint             | :enter                              => :paint(:next_bone_here)
  :paint             | :char('p')                          => :paint(:next_pinch)
  :paint             | :char('t')                          => :paint(:tie_afresh)
  :pose or :sheet    | :char('a')                          => :sheet(:keep)
  :sheet             | :enter or :char(' ')                => :sheet(:take_pose)
  :sheet             | :char('x') or :backspace or :delete => :sheet(:remove)
  _                  | _                                   => none
}

// A tool's own keys, and what each does.
pub table legend(tool: Tool) -> List<(Str, Str)> {
  :outline => [
    ("Space", "add a corner"),
    ("Enter", "move one, drop"),
    ("Tab", "next corner"),
    ("x", "remove it"),
  ]
  :bones   => [
    ("Space", "lay a bone"),
    ("Enter", "move joint, drop"),
    ("Tab", "next joint"),
    ("x", "remove branch"),
    ("n", "name the bone"),
    ("[ ]", "lower limit"),
    (`{ }`, "upper limit"),
    ("c", "color by bone"),
  ]
  :pose    => [
    ("Space", "grab or let go"),
    ("Tab", "next joint"),
    (", .", "turn the bone"),
    ("[ ]", "lower limit"),
    (`{ }`, "upper limit"),
    ("c", "color by bone"),
    ("p", "pin or free it"),
    ("P", "free all pins"),
    ("r", "rest pose"),
    ("m", "mirror the pose"),
    ("a", "add to the sheet"),
  ]
  :paint   => [
    ("Space", "more of the bone"),
    ("x", "less of it"),
    ("b", "blend"),
    ("[ ]", "brush size"),
    ("Tab", "next bone"),
    ("Enter", "next bone here"),
    ("p", "next pinch"),
    ("t", "tie afresh"),
  ]
  :sheet   => [
    ("Enter", "take this pose"),
    ("a", "add current pose"),
    ("n", "name it"),
    ("x", "remove it"),
  ]
}
