# Notes

## Rules that must always hold
1. No pose makes a bone longer or shorter, or pulls it off its joint. This is a rule about posing:
   the Bones tool may move a joint, which changes the skeleton itself, and so its lengths.
2. No joint ever passes its limits, even when the target is out of reach.
3. Each point's influences add up to exactly 100%, and none is negative. Until the first bone is
   laid, a point has no influences, and stays where it was drawn.
4. Returning to the rest pose restores my drawing exactly.
5. My work isn't lost: what I save is what I open, and any change can be undone.
6. Undoing a drag gives back exactly the puppet that I had just before its first move, with its
   sheet, limits and paint.
7. Undo and redo pass through every step that I made, one at a time and in order, and give back
   each puppet exactly.
8. One `u` never takes back more than the last thing that I did, finished or not.
9. Placing a root and taking it back leaves my puppet, and all that I can undo and redo, just as
   they were.
10. The mouse changes my drawing, bones, pose or paint only if I pressed it on the stage.
11. A bone is red only if part of it is off the body that I see.
12. A pinned joint is never more than 1 unit from its pin, however long I pose.
13. No pull or turn moves a pin, except a pull on that very joint.
14. No pin ever stretches a bone, takes a joint past its limits, or keeps `r` from restoring my
    drawing exactly.
15. Mirroring changes nothing but the current pose, and the pins of the joints that it moves.
16. One `u` gives back exactly what I had before `m`.
17. A new creature never replaces a saved puppet unless I agreed to it.
18. Ctrl-C, a closed terminal, SIGHUP, SIGINT, SIGQUIT and SIGTERM never lose work that I saw, if its
    folder can be written.
19. `m` reports a plain mirroring only if every bone got exactly its mirrored angle.

## Other rules
- The page is 2,000 units square, and a dotted line shows its edge. A pose may reach beyond it, but
  the root can be carried at most 1,000 units along each axis.
- There's one outline, which is always closed, and one skeleton. Both are edited in the rest pose.
- Inside is what the screen fills in the rest pose, including a place that the outline goes round
  twice. A bone is inside if all of it lies there or on the outline, even if it crosses a line that's
  filled on both sides, as between legs that are pressed together. Tying uses the same meaning. Any
  other bone is allowed, and the Bones tool draws it in red.
- A new bone turns 75° each way. Limits move in steps of 5°, up to 180°, and always allow the rest pose.
- Tightening a limit changes the poses in the sheet that were beyond it, and says how many.
- Angles are whole tenths of a degree, so a limb that's over about 1,000 units long may stop a unit or
  two from its target, and say that it's out of reach.
- A pulled limb tries to reach by itself before the body leans in. Pulling the root carries the puppet.
- Any joint but the root can be pinned, to exactly where it is, even if that's off the page.
- To keep the pins, only the bones that lead to a pinned joint or to the pulled one bend. A limb holds
  its pin by itself before the body helps, and stays still if nothing disturbs it. The root moves only
  when it's carried.
- A pull gets about as near as the pins and limits allow. "Out of reach, by N." is followed by "A pin
  holds it back." if the same pull, from the same pose, would have come a unit nearer with no pins.
- In the Pose tool, a pinned joint that's held shows as `■` even under the cursor. `p` and `P` say
  nothing, and leave the cursor where it is.
- Pulling a pinned joint takes its pin to where the joint ends up.
- A turn goes its whole way if the other bones can keep the pins. Otherwise nothing changes, and it
  says "A pin holds it back."
- `r`, `m`, taking a pose, changing a limit and editing the bones aren't held back by pins. If they move
  a pinned joint, its pin goes to where the joint now is. Removing a branch removes its pins.
- Pins are part of the puppet, but not of the sheet's poses or pictures. Each `p` or `P` that changes
  them is a step to undo, and an unsaved change.
- A file with no pins in it opens with none. One is refused if it has a pin on no joint, two on one
  joint, or one that's over 1 unit from its joint.
- With ten pins among 100 bones and 4,000 points, a key in the Pose tool answers within a quarter of a
  second. The other tools' keys may take longer.
- Two bones are twins if their names are the same, except that one begins with "left " and the other
  with "right ". Capitals don't matter in those two words, but do in the rest. If more than one bone
  fits either name, none of them has a twin. Where the bones lie makes no difference.
- In the Pose tool, `m` gives each bone the opposite of the angle that its twin had, or with no twin,
  of its own, as far as its limits allow. The root stays where it is, and a pin never passes to a twin.
  The same joint stays selected, and if it's held, the cursor goes with it.
- `m` says "Mirrored the pose, with 8 pairs of twins." or "1 pair", even if nothing changed. With no
  twins it says `Mirrored the pose. Name bones like "left arm" and "right arm" to swap them.`, and with
  no bones, "There are no bones yet."
- If a bone stops short, `m` says "Mirrored the pose, but a bone stopped at its limit: left finger."
  instead, or for several, "Mirrored the pose, but 2 bones stopped at their limits." That's with or
  without twins. A bone whose mirrored angle is exactly its limit hasn't stopped short.
- An `m` that changes the pose is one step to undo, and an unsaved change. One that doesn't is neither.
- A point is tied to the nearest bones that it can see from inside the body, or to the nearest of all
  if it can see none. Unpainted points are tied again whenever the outline or the skeleton changes.
- Paint stays through those changes, except on a side of the outline whose points have moved.
  Where two sides touch or cross, each keeps its own.
- Removing a bone removes those that it carries, and their paint passes to its parent. If it has no
  parent, the points that were painted with it are tied afresh.
- Painting one bone scales the others in proportion. If they had nothing, the nearest takes the rest.
- A point pinches when the skin there runs less than half its length in the direction that its bones
  carry it. So it's squeezed, folded back, or pushed well askew. `p` stops once at each such place.
- A whole drag, by keys or by mouse, is one step to undo, and whatever came before it is another, in
  every tool. A freehand stroke, or a stroke of the mouse's brush, is one step with its first click.
- Any other command ends a drag, even a zoom, but saving or canceling a dialog doesn't. Arrows that
  are pressed while the mouse's button is down are part of the mouse's drag.
- A mouse drag ends when the left button is let go, anywhere on the screen. The other buttons do
  nothing. A drag that begins on the stage goes on if it leaves and comes back.
- Letting go of the button leaves the message as it is, until the next key or click.
- A drag that begins outside the stage does nothing on it. It doesn't move the cursor, drop a joint or
  end a drag by keys. A press on a tool's name or on a pose in the sheet still chooses that.
- A root that's waiting for its first bone is half a bone, and isn't a step of its own. Once that
  bone is laid, the two are one step.
- While a root is waiting, `u` drops it, says "Took back the root." and does nothing else, however
  the cursor or the zoom has changed, and even if there's nothing else to undo. The next Space or
  click places a root afresh, and the next `u` undoes the step before. `U` doesn't bring the root back.
- A waiting root is also dropped by `x`, `N`, choosing a tool, or a `U` that redoes a step.
- Undo goes back to the start of the session, has no limit, and isn't saved. A pull, a turn, a limit,
  a name, a pin, a mirroring or a change to the sheet takes no memory for the skin. A dab takes it for the
  points that it changes, and 8 bytes for each of the others. A step that ties the skin again may copy
  all of it.
- The frames of sheet.svg share one scale. On the screen, the sheet's small pictures are at the rest
  pose's scale, unless that would cut one off.
- The current pose is saved too, so posing counts as an unsaved change.
- If the folder can't be made or written at the start, or puppet.json is read-only, the puppet still
  opens, and the first message is "Can't save here: " and the reason. The title has "(can't save)"
  until puppet.json has been saved, and `s` still tries. No path hides that or "(unsaved)" on 80 columns.
- Finding that out writes a hidden file and removes it, along with the puppet's folder if it was new.
  Folders that had to be made above that one stay, empty. Two windows that start at the same instant
  may leave a new folder there too.
- A puppet.json that can't be read, even because its folder can't be entered, stops the program at
  the start, with the reason.
- Saving asks first if something else has changed puppet.json. It always replaces sheet.svg.
- If the folder has a puppet.json, `N` says "Here's a blank page. Saving it replaces the saved puppet.
  Press u to go back." Otherwise it says "Here's a blank page. Press u to get the puppet back."
- Saving also asks "Replace it?" if the folder has a puppet.json, and an `N` was pressed or redone since
  opening or the last save, and hasn't been undone. Its words are "This new creature will replace the
  saved puppet and its sheet." If something else has changed the file too, only that is asked about. If
  it does so while this question is up, `y` leads to that one.
- Once a new creature has been saved, undoing past its `N` and saving again doesn't ask. The earlier
  puppet then replaces it.
- An `N` on a page that's blank already is no step of its own. It's undone and redone with the step
  before it.
- Saving from the Quit dialog asks the same questions. `y` then saves, and doesn't quit.
- After Ctrl-C, a closed terminal, or SIGHUP, SIGINT, SIGQUIT or SIGTERM, unsaved changes go into a
  new folder, `unsaved-1` and so on, inside the puppet's. It can be opened like any other. A name
  that a file or a link has is passed over for the next number, and so is a folder that has a puppet or
  can't be written. What's there is left alone.
- A signal or a closed terminal lets the key that's under way finish, and drops those that are waiting.
  So what's kept is the puppet after a whole number of keys, including all that the screen had shown.
  Ctrl-C waits its turn behind the keys before it. Stopping has no time limit, and no further Ctrl-C,
  closing or signal cuts it short. With nothing unsaved, it writes nothing.
- If the terminal has stopped taking output, the changes are written once it goes on or is closed. After
  Ctrl-Z, SIGINT takes effect at `fg`, and not at `bg`.
