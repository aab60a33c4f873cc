# Reviews

## 2027-01-09, at 82e319f
Everything here was seen in the built program, on a terminal of 80 by 24 unless it says otherwise.

### Bugs
**1. Unsaved work is lost if the terminal closes, or SIGTERM comes, while the program is behind on its keys.**
- Input: open the puppet that `centipede(1)` makes in test/pinned.stet, with 4,000 points, 100 bones and
  ten pins. Press `a` to add a pose, and `2` and Enter to pick up a joint. Send `jk` 30 times at once,
  and SIGTERM a second later.
- Right: the changes are in `unsaved-1`, as NOTES.md's last rule and its rule 5 say.
- Seen, both times: "stopped: the grace period after a signal ran out". There's no `unsaved-1`, so all
  that was done since the last save is gone, including the pose that was added before the slow keys.
- Holding the keys does it too. After 3 or 4 seconds of `j` and `k` at 30 a second, the screen is frozen
  for many seconds, which is when a student would close the window. Closing it or sending SIGTERM then
  lost the work in 4 tries of 9, on this puppet and another of its size. Ctrl-C kept the work, but took
  up to 18 s. With 2,000 points, 7 tries lost nothing.

**2. A file named `unsaved-1` in the puppet's folder loses the unsaved work.** That's an unlikely file.
- Input: `mkdir newt; touch newt/unsaved-1; tmp/main newt`, then `K` and Ctrl-C.
- Right: the changes go into a new folder, `unsaved-2`, by NOTES.md's last rule.
- Seen: `your unsaved changes are lost: "newt/unsaved-1": it isn't a folder`, though `s` works there.

**3. Keys that edit a large puppet take longer than NOTES.md allows.** It's slight, but see bug 1.
- Input: the outline of bug 1, with ten straight limbs that spread evenly from a root at (0, 0). Each has
  ten bones of 60 units, and a pin at its end. Press `2`, Enter and `j`, or `1x`, or `4t`.
- Right: "With ten pins among 100 bones and 4,000 points, a key answers within a quarter of a second."
- Seen: 0.36 to 0.44 s of processor time for each. On bug 1's puppet, `j` takes 0.26 s. The Pose tool's
  keys all took under 0.1 s, so if the rule means only those, it's the note that's wrong.

### For the owner to decide
README.md or NOTES.md names each of these, so they aren't counted as bugs.
- **Should `m` say when a bone stops short?** On a new gecko, Tab to the left upper arm and press `]` 8
  times. Tab to the right upper arm, and press `.` 11 times, which turns it to 55°. `mm` leaves it at
  15°, and the message is the usual one. The two halves of a walk then differ with no warning.
- **Is it all right that pins now and then refuse a place where the joint has just been?** On a new
  gecko, pin both toes and both fingers. Tab to the root and type `lhlKJKjkkhkh`, then Tab to the chest
  and type `hl`. The cursor is back where the chest was, but it says "Out of reach, by 3. A pin holds it
  back." That happened in about 20 of 18,000 moves there and back, by at most 7 units.
- **Should saving ask before it replaces a sheet.svg that it didn't write?** One that the student has
  touched up, or that was in the folder already, is replaced without a word.
- **Should there be somewhere else to save?** In a folder that can't be made, the start warns, but work
  that's done anyway can't be kept. `s` fails, and Ctrl-C says "your unsaved changes are lost".
- **Should `s` end a drag by keys?** `K`, `s`, `K`, `u` takes back both `K`s, to a pose from before the save.

### Tried, with nothing found
- 278 sessions of about 500 random keys, clicks, drags and names, in windows from 1 by 1 to 200 by 60.
  None crashed. Each time the pins held, sheet.svg was well-formed, the saved file opened, and undoing
  everything gave back the first puppet exactly.
- 350 random skeletons with lopsided limits and clashing names, and no pins. A joint that was pulled
  away and back always reached, and `m` matched a separate model of the ticket.
- README.md's walk and its pinch. Keys that are typed or pasted into a name, and pasted outside one.
- Files that are empty or cut short, or have a doubled or far-off pin, bad percents, a bone of no length
  or escape codes in a name. The bad ones are refused with a reason, and the odd ones work.
- Two windows on one folder. Links to the folder and within it work, and a link out of it is refused.
- Ctrl-C, also in a dialog, and SIGTERM, SIGHUP and a closed terminal, while the program is idle.

Folders and files without permission weren't tried, since the review ran as root.

## 2027-01-09, a second look, at 8485bc5
The code hasn't changed since the review above, so its bugs and questions stand. Everything here was
seen in the built program, at 80 by 24 unless it says otherwise.

### Bugs
**4. A second Ctrl-C loses the unsaved work, if it comes just after the screen has closed.** That's a
few milliseconds, but a student who keeps pressing Ctrl-C at a frozen screen can hit it.
- Input: open bug 1's puppet, press `a2` and Enter, and send `jkjkj` at once. While it's busy, hold
  Ctrl-C, at 30 a second, until the program ends. For a quick case, press `Ka` on a new gecko, and send
  Ctrl-C every millisecond.
- Right: the changes are in `unsaved-1`, by NOTES.md's last rule and its rule 5. One Ctrl-C kept them
  in 20 tries of 20.
- Seen: it dies of SIGINT and says nothing. `unsaved-1` has no puppet.json, and is empty or has only a
  hidden file. That happened in 10 tries of 100 on bug 1's puppet, and in 20 of 20 in the quick case.
  On a snake of the same size it was 20 of 100, or 1 of 100 at five presses a second.
- SIGHUP within 3 ms of one Ctrl-C also lost the gecko's changes, in 3 tries of 12. Holding Ctrl-C at 30
  a second while the program was idle lost nothing in 200 tries. A slow disk wasn't tried.

**More on bug 3.** A furry outline is slower still. Take 1,000 corners, evenly round a circle, that are
655 and 700 units from its center in turn. With bug 3's limbs and no pins, `j` in the Bones tool and `t`
each took over 0.8 s.

### For the owner to decide
README.md or NOTES.md allows each of these, so they aren't counted as bugs.
- **Should the start say that there's an `unsaved-1`?** In a new folder, press `N`, draw, and close the
  terminal. The work is kept, but only the closed terminal was told where. The next start shows a new
  gecko with its usual greeting, and README.md never names `unsaved-1`, so the work looks lost.
- **Should `s` ask before a new creature replaces a saved one?** Open a saved puppet, press `N`, which
  the screen calls "new", draw, and press `s` and `q`. The first puppet and its sheet are gone for good,
  and nothing warned of that.
- **Should moving a corner say when it wipes out paint?** Draw a box of 360 by 60 with two bones, and
  paint it. In the Outline tool, pick up a corner and type `jk`. The outline is as it was, but 16 of my
  33 painted points lost their paint, with no message. `u` brings it back.
- **Should `u` on a new bone select the joint that it started from, as `x` does?** On a new gecko, type
  `2`, Tab, Tab, `KL` and Space, to branch from the chest. Press `u`, and then `l` and Space to try
  again. That bone hangs from the right finger, though the yellow joint does show it beforehand.
- **Should the Paint tool have a way to show all of a point's bones?** It has room for seven. In a box
  of 600 by 200 with a spine of 20 bones, the seven add up to 95%, and the list ends in "5…".

### Tried, with nothing found
- 1,200 random skeletons with pins, with bones of 1 to over 2,000 units, limits of 0° to 180°, joints on
  one spot, and outlines of 0 to 8 corners. Each got about 460 random keys. None panicked, and each
  saved pin was on its joint by a separate model.
- 7,400 turns there and back on pinned geckos. Two were refused on the way back, and both had stopped at
  a limit on the way there, so the way back was to a new angle.
- The Pose tool's keys on snakes and a comb of 100 bones, with ten pins and 4,000 points: under 0.1 s.
- The folder removed, moved, replaced or relinked while in use, and puppet.json cut short while in use.
  A puppet's folder inside another's, `.`, `..`, and names with spaces or bytes that aren't UTF-8.
- Files and folders that are read-only or can't be read or listed, and a limit on a file's size. Each
  did as NOTES.md says. The program ran as root, but without the right to ignore a file's mode.
- Under a shell: closing the terminal, and Ctrl-Z followed by `fg`, `kill`, `exit` or closing it. Also
  SIGTERM or SIGHUP twice, and SIGTERM and then SIGHUP. Each kept the work.
- Long names with wide, right-to-left and XML's own characters, and terminals with 256, 16 or no colors.
  With none, the Paint tool's numbers are all that shows an influence.

## Since then
Bugs 1, 2 and 4 are fixed, and `centipede` is now in test/creatures.stet. Bug 3 was the note's mistake:
the quarter of a second is for the Pose tool's keys alone. `m` now says when a bone stops short, and `s`
asks before a new creature replaces a saved one. The owner has settled the other questions above as the
program behaves today.
