// Stops the built program while it has unsaved changes, and checks that they're kept.
import io
import random
import tasks
import unix { SignalKind }
import ./creatures { centipede, urchin }
import ./player { Player }
import ./typing { type_keys }
import /src/puppet { Puppet }
import /src/storage
import /src/studio { Studio }

type Stop = ctrl_c | signal(SignalKind) | close_terminal

const signals_and_closing: List<Stop> = [
  :signal(:hup),
  :signal(:int),
  :signal(:quit),
  :signal(:term),
  :close_terminal,
]

// It has only to finish one key and write one file. The keys that wait would take minutes.
const time_to_end = 30s

fn Stop.send_to(self, player: Player) {
  match self {
    :ctrl_c => player.interrupt()
    :signal(kind) => player.signal(kind)
    :close_terminal => player.close_terminal()
  }
}

// The puppet has to be the one that some of the keys lead to, starting from the first.
fn check_is_reached(kept: Puppet, take studio: Studio, typed: Str) {
  for char in typed.chars {
    if studio.puppet() == kept { return }
    type_keys(edit studio, "{char}")
  }

  if studio.puppet() != kept {
    panic("what's kept isn't the puppet after any number of keys")
  }
}

// Adds a pose and picks up a joint, and then types far faster than the skin can be tied. `stop` has
// to end the program.
fn fall_behind(puppet: Puppet, typed: Str, delay: Duration, stop: fn(Player)) {
  io.remove_tree("puppet")
  var player = Player.start_on(puppet, "puppet"), shown = Studio.new(puppet)
  player.press("", "q quit")
  player.press("a2", "lay a bone")
  player.press("\r", "╋")
  type_keys(edit shown, "a2\r")

  player.send(typed)
  _ = tasks.sleep(delay)
  stop(player)
  kept = storage.decode(io.read("puppet/unsaved-1/puppet.json"))
  if kept.sheet.is_empty() { panic("the pose that was added is lost") }
  check_is_reached(kept, shown, typed)
}

fn stop_while_behind(puppet: Puppet, typed: Str, stop: Stop, delay: Duration = 1s) {
  Console.print("{puppet.skin.size} points, {typed.size} keys, and {stop} after {delay}")
  fall_behind(puppet, typed, delay, player => {
    stop.send_to(player)
    ending = player.wait_for_end(time_to_end)
    signal = if stop is :signal(kind) { kind } else { SignalKind.hup }
    if ending != :killed(signal.number) { panic("it ended as {ending}") }
  })
}

// Returns once the program has ended.
fn Stop.repeat_at(self, player: Player) {
  ending = tasks.cancel_when(
    () => player.wait_for_end(time_to_end),
    () => {
      while tasks.sleep(1ms) is :woke { @send_to(player) }
    },
  )

  if ending is :timed_out { panic("it didn't end") }
}

// What `Kas` saves on a new gecko.
fn saved_gecko() -> Text {
  io.remove_tree("puppet")
  var player = Player.start()
  player.press("", "q quit")
  player.press("Kas", "Saved puppet.json and sheet.svg")
  player.quit()
  io.read_text("puppet/puppet.json")
}

fn stop_again_and_again(first: Stop, again: Stop, expected: Str) {
  io.remove_tree("puppet")
  var player = Player.start()
  player.press("", "q quit")
  player.press("Ka", "Added pose 1")
  first.send_to(player)
  again.repeat_at(player)
  if io.read_text("puppet/unsaved-1/puppet.json") != expected { panic("another puppet was kept") }
  if io.list_names("puppet") != ["unsaved-1"] { panic("there's more than unsaved-1") }
}

// Slow and quick changes in every tool. Each ends with the joint held again in the Bones tool.
const changes: List<Text> = ["j", "l", "1x2\r", "3.2\r", "3m2\r", "4t2\r", "4x2\r", "5a2\r"]

fn main() {
  (long, furry) = (centipede(1), urchin())
  every_stop = signals_and_closing + [:ctrl_c]

  // A slow key keeps it stopping for a while, and a late SIGINT is apt to kill a program at once.
  for first in every_stop {
    Console.print("{first} during a slow key, and then SIGINT every millisecond")
    fall_behind(furry, "jk".repeat(300), 50ms, player => {
      first.send_to(player)
      Stop.signal(:int).repeat_at(player)
    })
  }

  expected = saved_gecko()
  for first in every_stop {
    for again in every_stop {
      Console.print("{first}, and then {again} every millisecond")
      stop_again_and_again(first, again, expected)
    }
  }

  for again in [Stop.ctrl_c, :signal(:hup), :signal(:term)] {
    Console.print("Ctrl-C, and then {again} every millisecond")
    for _ in 0..20 { stop_again_and_again(:ctrl_c, again, expected) }
  }

  var rng = random.new(1)
  for stop in signals_and_closing {
    typed = List.filled_by(400, _ => copy changes[rng.below(changes.size)]).join("")
    stop_while_behind(long, typed, stop, Duration.from_ms(rng.below(1500)))
  }

  stops: List<Stop> = [:signal(:term), :signal(:hup), :close_terminal]
  for stop in stops {
    stop_while_behind(long, "jk".repeat(30), stop)
    stop_while_behind(furry, "jk".repeat(300), stop)
  }

  for kind in [SignalKind.int, :quit] { stop_while_behind(long, "jk".repeat(300), :signal(kind)) }
}
