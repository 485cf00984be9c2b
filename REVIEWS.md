# Reviews

## 2027-01-07, at 8150a60
Two bugs, both in saving, and none in the rules of play. All of this was seen in the built game, on a
terminal of its own. The walkthrough is in src/walkthrough.tests.

### Bug 1: the game says "Your game is saved." when its save is long gone, and is then lost
It happens when the save is removed, replaced or damaged after the player's latest move. Each case
starts with no save, and waits five seconds after the file is touched.

**a. Replaced.** Start with `--save game`, and follow the walkthrough into the sweeping hall. In another
terminal, remove `game`, start a second copy on it, press `d` `s`, and quit that copy. Press `q` in the first.
- Right: "Not saved", and the box says "Your latest moves aren't saved." NOTES.md says that the game is
  "Not saved" if anything but an earlier save of it takes the save's place.
- Seen: no "Not saved", and the box says "Your game is saved." Only after `y` does standard error say
  otherwise. The next start is in the scrap bin, and the whole game is gone, with its bests. The box
  says the same if another game is copied over the save, if the save is cut to 100 bytes, or if its
  folder is renamed.

**b. At the ending.** Start with `--save d/game`, where the folder `d` exists, and follow the whole
walkthrough. Remove `d`, or replace the save as in a. Press `q`.
- Right: it asks first, since the game can't be saved and bests can be lost (NOTES.md, rule 7).
- Seen: no "Not saved", and `q` quits at once, with a line on standard error and exit code 0. The
  finished game and its eight bests are lost.

**c. Removed.** Start with `--save game`, and follow the walkthrough into the sweeping hall. Remove
`game`, and then kill the program with SIGKILL.
- Right: it resumes in the sweeping hall. NOTES.md says that a save that's removed during play is made
  again, and that a kill loses at most the last second's play.
- Seen: the file wasn't made again, "Not saved" never showed, and the next start is a new game.

### Bug 2, a small one: a good save is refused if `hand/save` is a link out of its folder
Move a good save from `~/.local/state/hand/save` to `~/sync/save`, leave a symbolic link to it in its
place, as one would to keep it in a synced folder, and start with no options.
- Right: it resumes. The save isn't unreadable, damaged or in use, which are README.md's reasons for
  refusing one, and it does resume if `--save` names such a link, or if the folder `hand` is the link.
  If the owner wants it refused, the ticket on saving asks for one line that says why.
- Seen: exit code 1 and three lines. Two are long, begin "Limits: denied", and tell the player to edit
  package.stet. The last says "access is denied". The save is unharmed.

### For the owner to decide
- An arrow whose Esc arrives 80 ms before the rest, as it may on a slow link, turns the fingers and
  counts as a move. After Right, Right, a split Right left the hand at (3, 2), with its finger north and
  "Moves: 3". `z` takes it back, if the player notices. NOTES.md names only the opposite case, in which
  a `[` just after an Esc is swallowed, and that does no harm. Should a `[` just after an Esc never turn?
- As NOTES.md says, the release from before `[` and `]` calls a save with a turn in it "damaged", and
  leaves it alone. A player who believes that may remove a good save. Should the next new kind of action
  get "this save is from a newer release"?
- README.md says that a disk that garbles a sector could damage a save. One changed bit is refused, as
  it should be, but there's no second copy, so all the bests go with it. Is that acceptable?

### What else was tried, and worked
- About 156,000 commands of random play and the walkthrough, in all eight rooms, against a separate
  model of NOTES.md's rules. They included swaps, turns, warnings, undo, restarts, choices, and quitting
  and resuming. After each, the screen's hand, fingers, sweepers, offered moves and counts all agreed.
- A save from the release before `[` and `]`: resumed, played on, saved, and undone through a choice.
- A save cut at every length, with each byte changed, and doubled. A folder, a pipe, a device, a loop of
  links and odd names as the save. Odd values of HOME and XDG_STATE_HOME. A limit on the file's size.
- Two copies on one save, by its name and through both kinds of link. A save that's removed, moved or put
  back from a backup, followed by a move or a quit. The present ticket's case 8.
- Ctrl-C, four signals, a closed terminal, and 30 kills while keys were arriving.
- Keys in every dialog, function keys, pastes, bad UTF-8, and windows from 1 by 1 to 500 by 200.
- 300,000 moves: 0.13 ms a key, 153 MB of memory, a save of 900 KB, and a resume in under a second.

Not tried: a save that permissions make unreadable or read-only, since the review ran as root, and real
power cuts.
