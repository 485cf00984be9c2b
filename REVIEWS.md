# Reviews

## 2027-01-07, at 8150a60
Two bugs, both in saving, and none in the rules of play. All of this was seen in the built game, on a
terminal of its own. The walkthrough is in src/walkthrough.tests.

### Bug 1: the game says "Your game is saved." when its save is long gone, and is then lost
It happens when the save is removed, replaced or damaged after the player's latest move. Each case
starts with no save, and waits five seconds after the file is touched.

**a. Replaced.** Start with `--save game`, and follow the walkthrough into the sweeping hall. In another
terminal, remove `game`, start a second copy on it, press `d` `s`, and quit that copy. Press `q` in the first.
- Right: "Not saved", and the box says "Your latest moves aren't saved." NOTES.md says that the game is
  "Not saved" if anything but an earlier save of it takes the save's place.
- Seen: no "Not saved", and the box says "Your game is saved." Only after `y` does standard error say
  otherwise. The next start is in the scrap bin, and the whole game is gone, with its bests. The box
  says the same if another game is copied over the save, if the save is cut to 100 bytes, or if its
  folder is renamed.

**b. At the ending.** Start with `--save d/game`, where the folder `d` exists, and follow the whole
walkthrough. Remove `d`, or replace the save as in a. Press `q`.
- Right: it asks first, since the game can't be saved and bests can be lost (NOTES.md, rule 7).
- Seen: no "Not saved", and `q` quits at once, with a line on standard error and exit code 0. The
  finished game and its eight bests are lost.

**c. Removed.** Start with `--save game`, and follow the walkthrough into the sweeping hall. Remove
`game`, and then kill the program with SIGKILL.
- Right: it resumes in the sweeping hall. NOTES.md says that a save that's removed during play is made
  again, and that a kill loses at most the last second's play.
- Seen: the file wasn't made again, "Not saved" never showed, and the next start is a new game.

### Bug 2, a small one: a good save is refused if `hand/save` is a link out of its folder
Move a good save from `~/.local/state/hand/save` to `~/sync/save`, leave a symbolic link to it in its
place, as one would to keep it in a synced folder, and start with no options.
- Right: it resumes. The save isn't unreadable, damaged or in use, which are README.md's reasons for
  refusing one, and it does resume if `--save` names such a link, or if the folder `hand` is the link.
  If the owner wants it refused, the ticket on saving asks for one line that says why.
- Seen: exit code 1 and three lines. Two are long, begin "Limits: denied", and tell the player to edit
  package.stet. The last says "access is denied". The save is unharmed.

### For the owner to decide
- An arrow whose Esc arrives 80 ms before the rest, as it may on a slow link, turns the fingers and
  counts as a move. After Right, Right, a split Right left the hand at (3, 2), with its finger north and
  "Moves: 3". `z` takes it back, if the player notices. NOTES.md names only the opposite case, in which
  a `[` just after an Esc is swallowed, and that does no harm. Should a `[` just after an Esc never turn?
- As NOTES.md says, the release from before `[` and `]` calls a save with a turn in it "damaged", and
  leaves it alone. A player who believes that may remove a good save. Should the next new kind of action
  get "this save is from a newer release"?
- README.md says that a disk that garbles a sector could damage a save. One changed bit is refused, as
  it should be, but there's no second copy, so all the bests go with it. Is that acceptable?

### What else was tried, and worked
- About 156,000 commands of random play and the walkthrough, in all eight rooms, against a separate
  model of NOTES.md's rules. They included swaps, turns, warnings, undo, restarts, choices, and quitting
  and resuming. After each, the screen's hand, fingers, sweepers, offered moves and counts all agreed.
- A save from the release before `[` and `]`: resumed, played on, saved, and undone through a choice.
- A save cut at every length, with each byte changed, and doubled. A folder, a pipe, a device, a loop of
  links and odd names as the save. Odd values of HOME and XDG_STATE_HOME. A limit on the file's size.
- Two copies on one save, by its name and through both kinds of link. A save that's removed, moved or put
  back from a backup, followed by a move or a quit. The present ticket's case 8.
- Ctrl-C, four signals, a closed terminal, and 30 kills while keys were arriving.
- Keys in every dialog, function keys, pastes, bad UTF-8, and windows from 1 by 1 to 500 by 200.
- 300,000 moves: 0.13 ms a key, 153 MB of memory, a save of 900 KB, and a resume in under a second.

Not tried: a save that permissions make unreadable or read-only, since the review ran as root, and real
power cuts.

## 2027-01-07, a second review, at 8b31377
This looked where the review above didn't. The code is the same, so its two bugs are still open, and its
bug 1 is worse than any of these. There are three more, all small, and all seen in the built game.

### Bug 3: on a slow disk, a kill loses more than a second, and a closed terminal loses moves
The disk was slowed by delaying each sync, as in
`strace -D -f -o /dev/null -e inject=fsync:delay_enter=500000 tmp/main --save game` for half a second.
Resume a save at the start of the sweeping hall, press Space four times a second, end the program a tenth
of a second after the last press, and start again.
- Right: a kill loses at most the last second's play, which is four or five moves, and a closed terminal
  loses nothing. NOTES.md and README.md both say so, with no exception for a slow disk.
- Seen: the table. "Not saved" wasn't showing, and the save was never spoiled.

| Each sync takes | Ended by | "Moves" on the screen | "Moves" on resuming |
|-|-|-|-|
| 0.1 s | SIGKILL | 10 | 9, which is allowed |
| 0.3 s | SIGKILL | 7 | 1 |
| 0.5 s | SIGKILL | 11 | 1 |
| 1 s | SIGKILL | 20 | 1 |
| 3 s | closing the terminal, or SIGTERM | 10 | 0 |

With syncs of 1 s, press Space three times, and `q` 1.2 s later. The box says "Your game is saved.", but
a kill then resumes at "Moves: 0". Ctrl-C, and `q` `y`, wait for the disk and lost nothing.

### Bug 4: Backspace doesn't undo on a terminal whose Backspace sends Ctrl-H
That's byte 8, which terminfo gives for vt100 and vt220, and which many terminals have as a setting. With
TERM=vt100 and `stty erase ^H`, start a new game, and press Right, Right, Backspace.
- Right: "Moves: 1". README.md says that `z` or Backspace undoes, and NOTES.md that the ending takes either.
- Seen: "Moves: 2". The key does nothing with TERM=xterm either, or at the ending. Byte 127 and `z` work.

### Bug 5, a harmless one: a choice that changes nothing can leave something to undo
It takes two arrivals that differ only in which of two like fingers is in which socket. Follow the
walkthrough into the toll gates, with `da af fd` added just after the gantry's `df`. Press `m` `4`, and
cross the gantry again with `da sd as` added there instead. Press `z` 44 times, which goes back to the
first arrival. Press `m` `5`, which changes nothing on the screen, and then `z`.
- Right: the gantry, with "Moves: 42 (best 43)", as it is if both crossings use `da af fd`. NOTES.md says
  that a choice that changes neither the factory nor a count leaves nothing to undo, and elsewhere the
  game counts an exchange of like fingers as no change.
- Seen: that `z` changes nothing on the screen, and it takes a second one to reach the gantry.

### For the owner to decide
- Ctrl-Z suspends the game without saving first. After Space was held for 34 moves, Ctrl-Z came a tenth of
  a second later, and `kill -9` three seconds after that, the game resumed at "Moves: 31". That's under a
  second of play, but it stays unsaved for as long as the game is suspended. Should Ctrl-Z save?
- On a disk that has no locks, as some network folders don't, the game can't be played at all. With `flock`
  made to fail, it says "the disk or system doesn't support that" and exits with 1, even with no save yet.
  Other failures to save let play go on. Should this one too, as "Not saved"?
- When a sync fails, or the save's folder can't be made, standard error gets a second line that's meant for
  a programmer, such as "Fs.mkdir failed: denied (said once an hour)". Is that acceptable?

### What else was tried, and worked
- Permissions, by running the game without root's power to override them: unreadable, write-only and
  read-only saves, closed and read-only folders from HOME down, and a save made writable during play.
- A full disk, a quota and I/O errors, injected into the save's writes, syncs and resizing. Each lasting
  one showed "Not saved", and left a save that resumed.
- Ctrl-Z under bash, followed by `fg`, `bg`, a resize, `kill`, `exit`, a closed terminal or a second copy.
  A terminal that stops taking output, followed by SIGTERM or a hangup. No move that had been shown was lost.
- Four copies starting at once with no save, 25 times: just one played each time. Two unsaved copies whose
  folder then appears, a folder that appears with another game in it, and a link to nothing.
- Seven rooms typed ahead in one burst, with Ctrl-C or `q` `y` at its end. Esc followed at once by `]` and
  other keys, and the arrows and function keys of other terminals.
- Other values of TERM and LANG, NO_COLOR, redirected input and output, and bad options.
- Every story and hint fits on the screen, and was read against its room's plan. Ten idle seconds, in play
  and at the ending, saved or not, took under 1% of a core and left no more files open.

Not tried: real power cuts, and a disk that's really slow or on a network.
