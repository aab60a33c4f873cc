// Types into the built program, and checks what it draws and saves.
import io
import ./player { Player }

fn main() {
  var player = Player.start()
  player.press("", "right finger")
  player.press("JJJJ", "Out of reach")
  player.press("ar4KKKK s", "Saved puppet.json and sheet.svg")
  player.quit()
  if not io.read_text("puppet/puppet.json").contains(`"is_painted":true`) {
    panic("no paint was saved")
  }

  if not io.read_text("puppet/sheet.svg").contains(">pose 1<") { panic("the sheet has no pose") }
}
