// Which key does what.
import extra/tui { Key, Mods }
import ./studio { Action }

pub fn action_for(key: Key, mods: Mods) -> Action? { common_action(key, mods) }

// The keys that work in every tool.
table common_action(key: Key, mods: Mods) -> Action? {
  :left or :char('h')      | :plain => :step(:left)
  :right or :char('l')     | :plain => :step(:right)
  :up or :char('k')        | :plain => :step(:up)
  :down or :char('j')      | :plain => :step(:down)
  :left or :char('H')      | _      => :leap(:left)
  :right or :char('L')     | _      => :leap(:right)
  :up or :char('K')        | _      => :leap(:up)
  :down or :char('J')      | _      => :leap(:down)
  :char('+') or :char('=') | :plain => :zoom_in
  :char('-')               | :plain => :zoom_out
  :char('f')               | :plain => :fit_view
  _                        | _      => none
}
