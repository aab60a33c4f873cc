// Stops the built program while it has unsaved changes, and checks that they're kept.
import io
import tasks
import unix { SignalKind }
import ./creatures { centipede, urchin }
import ./player { Player }
import /src/puppet { Puppet }
import /src/storage

type Stop = signal(SignalKind) | close_terminal

// It has only to finish one key and write one file. The keys that wait would take minutes.
const time_to_end = 30s

fn Stop.send_to(self, player: Player) {
  match self {
    :signal(kind) => player.signal(kind)
    :close_terminal => player.close_terminal()
  }
}

// Adds a pose, picks up a joint, and moves that to and fro far faster than the skin can be tied.
fn stop_while_behind(puppet: Puppet, move_count: Size, stop: Stop) {
  Console.print("{puppet.skin.size} points, {2 * move_count} keys, and then {stop}")
  io.remove_tree("puppet")
  io.make_folders("puppet")
  io.save("puppet/puppet.json", storage.encode(puppet))
  var player = Player.start()
  player.press("", "q quit")
  player.press("a2", "lay a bone")
  player.press("\r", "╋")
  player.send("jk".repeat(move_count))
  _ = tasks.sleep(1s)
  stop.send_to(player)
  ending = player.wait_for_end(time_to_end)
  signal = if stop is :signal(kind) { kind } else { SignalKind.hup }
  if ending != :killed(signal.number) { panic("it ended as {ending}") }

  kept = storage.decode(io.read("puppet/unsaved-1/puppet.json"))
  if kept.sheet.size != 1 { panic("the pose that was added is lost") }
}

fn main() {
  (long, furry) = (centipede(1), urchin())
  stops: List<Stop> = [:signal(:term), :signal(:hup), :close_terminal]
  for stop in stops {
    stop_while_behind(long, 30, stop)
    stop_while_behind(furry, 300, stop)
  }

  for kind in [SignalKind.int, :quit] { stop_while_behind(long, 300, :signal(kind)) }
}
