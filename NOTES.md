# Notes

There are no open questions. README.md explains the words that are used here.

## Rules that must always hold
1. No pose makes a bone longer or shorter, or pulls it off its joint, with or without pins. This is a
   rule about posing: the Bones tool may move a joint, which changes the skeleton itself.
2. No joint ever passes its limits, even when the target is out of reach or a pin holds it.
3. Each point's influences add up to exactly 100%, and none is negative. Until the first bone is
   laid, a point has no influences, and stays where it was drawn.
4. Returning to the rest pose restores my drawing exactly, whatever is pinned.
5. Any change can be undone. Undo and redo pass through every step, one at a time and in order, and give
   back each puppet exactly. One `u` takes back just the last thing that I did, finished or not, such as
   a whole drag, an `m` or a waiting root. Taking back a root leaves all that I can undo and redo as it was.
6. My work isn't lost. What I save is what I open, and a new creature never replaces a saved puppet
   unless I agreed to it. Ctrl-C, a closed terminal, SIGHUP, SIGINT, SIGQUIT and SIGTERM never lose work
   that I saw, if its folder can be written.
7. The mouse changes my drawing, bones, pose or paint only if I pressed it on the stage.
8. A bone is red only if part of it is off the body that I see.
9. A pinned joint is never more than 1 unit from its pin, however long I pose. No pull or turn moves a
   pin, except a pull on that very joint.
10. Mirroring changes nothing but the current pose, and the pins of the joints that it moves. It reports
    a plain mirroring only if every bone got exactly its mirrored angle.

## Other rules

### Drawing and bones
- The page is 2,000 units square, and a dotted line shows its edge. A pose may reach beyond it, but
  the root can be carried at most 1,000 units along each axis.
- There's one outline, which is always closed, and one skeleton. Both are edited in the rest pose.
- Inside is what the screen fills in the rest pose, including a place that the outline goes round
  twice. A bone is inside if all of it lies there or on the outline, even if it crosses a line that's
  filled on both sides, as between legs that are pressed together. Tying uses the same meaning. Any
  other bone is allowed, and the Bones tool draws it in red.
- A new bone turns 75° each way. Limits move in steps of 5°, up to 180°, and always allow the rest pose.
  Tightening one says how many poses in the sheet it changed.

### Posing, pins and mirroring
- Angles are whole tenths of a degree, so a limb that's over about 1,000 units long may stop a unit or
  two from its target, and say that it's out of reach.
- A limb tries to reach its target, or to hold its pin, by itself before the body helps. Only the bones
  that lead to a pinned joint or to the pulled one bend, and a limb stays still if nothing disturbs it.
  The root moves only when it's carried.
- "Out of reach, by N." is followed by "A pin holds it back." if the same pull, from the same pose, would
  have come a unit nearer with no pins. A turn that the pins hold back says that too.
- Any joint but the root can be pinned, even if it's off the page. In the Pose tool, a pinned joint that's
  held shows as `■` even under the cursor. `p` and `P` say nothing, and leave the cursor where it is.
- Pins are part of the puppet, but not of the sheet's poses or pictures. Removing a branch removes its pins.
- With ten pins among 100 bones and 4,000 points, a key in the Pose tool answers within a quarter of a
  second. The other tools' keys may take longer.
- After `m`, the same joint is selected, and if it's held, the cursor goes with it. A pin never passes to a twin.
- `m` says "Mirrored the pose, with 8 pairs of twins." or "1 pair", even if nothing changed. With no
  twins it says `Mirrored the pose. Name bones like "left arm" and "right arm" to swap them.`, and with
  no bones, "There are no bones yet."
- If a bone stops short, `m` says "Mirrored the pose, but a bone stopped at its limit: left finger."
  instead, or for several, "Mirrored the pose, but 2 bones stopped at their limits." That's with or
  without twins. A bone whose mirrored angle is exactly its limit hasn't stopped short.
- The frames of sheet.svg share one scale. On the screen, the sheet's small pictures are at the rest
  pose's scale, unless that would cut one off.

### Tying and painting
- A point is tied to the nearest bones that it can see from inside the body, or to the nearest of all
  if it can see none. Unpainted points, and those that lose their paint, are tied again whenever the
  outline or the skeleton changes.
- A side of the outline whose points have moved loses its paint, with no message. Where two sides touch
  or cross, each keeps its own.
- Painting one bone scales the others in proportion. If they had nothing, the nearest takes the rest.
- A point pinches when the skin there runs less than half its length in the direction that its bones
  carry it. So it's squeezed, folded back, or pushed well askew. `p` stops once at each such place.

### Undo and the mouse
- A command that leaves the puppet as it was is neither a step to undo nor an unsaved change. An `N` on a
  page that's blank already is undone and redone with the step before it.
- A freehand stroke, or a stroke of the mouse's brush, is one step with its first click.
- Any other command ends a drag, even a zoom, but saving or canceling a dialog doesn't. Arrows that
  are pressed while the mouse's button is down are part of the mouse's drag.
- A mouse drag ends when the left button is let go, anywhere on the screen. The other buttons do
  nothing. A drag that begins on the stage goes on if it leaves and comes back. One that begins outside
  it doesn't even end a drag by keys, but a press on a tool's name or on a pose in the sheet chooses that.
- A root and its first bone are one step. While a root is waiting, `u` says "Took back the root.", even if
  there's nothing else to undo, and the next Space or click places a root afresh. A waiting root is also
  dropped by `x`, `N`, choosing a tool, or a `U` that redoes a step.
- Undo has no limit, and isn't saved. A pull, a turn, a limit, a name, a pin, a mirroring or a change to
  the sheet takes no memory for the skin. A dab takes it for the points that it changes, and 8 bytes for
  each of the others. A step that ties the skin again may copy all of it.

### Opening and saving
- The current pose and the pins are saved too, so changing them is an unsaved change.
- A file with no pins in it opens with none. One is refused if it has a pin on no joint, two on one
  joint, or one that's over 1 unit from its joint.
- A puppet.json that can't be read, even because its folder can't be entered, stops the program at
  the start, with the reason.
- If the folder can't be made or written at the start, or puppet.json is read-only, the puppet still
  opens, and the first message is "Can't save here: " and the reason. The title has "(can't save)"
  until puppet.json has been saved, and `s` still tries. No path hides that or "(unsaved)" on 80 columns.
- Finding that out writes a hidden file and removes it, along with the puppet's folder if it was new.
  Folders that had to be made above that one stay, empty. Two windows that start at the same instant
  may leave a new folder there too.
- Saving always replaces sheet.svg, without asking.
- If the folder has a puppet.json, `N` says "Here's a blank page. Saving it replaces the saved puppet.
  Press u to go back." Otherwise it says "Here's a blank page. Press u to get the puppet back."
- The puppet is a new creature if an `N` was pressed or redone since opening or the last save, and hasn't
  been undone. So once it has been saved, undoing past its `N` and saving again doesn't ask.
- The question about a new creature is "Replace it?", with the words "This new creature will replace the
  saved puppet and its sheet." If something else has changed the file too, only that is asked about. If
  it does so while this question is up, `y` leads to that one.
- Saving from the Quit dialog asks the same questions. `y` then saves, and doesn't quit.

### Stopping
- Rescued work is only a puppet.json, and has no name that was still being typed. It passes over a name
  that a file or a link has, and a folder that has a puppet or can't be written, and leaves those alone.
  With nothing unsaved, nothing is written.
- After Ctrl-C the exit code is 130, or 1 if the work couldn't be written. After a signal, the program ends
  by that signal.
- A signal or a closed terminal lets the key that's under way finish, and drops those that are waiting.
  So what's kept is the puppet after a whole number of keys, including all that the screen had shown.
  Ctrl-C waits its turn behind the keys before it. Stopping has no time limit, and no further Ctrl-C,
  closing or signal cuts it short.
- If the terminal has stopped taking output, the changes are written once it goes on or is closed. After
  Ctrl-Z, SIGINT takes effect at `fg`, and not at `bg`.
