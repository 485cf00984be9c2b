# Hand Returning to Work

A puzzle game for the terminal. A robot hand has fallen into the scrap bin, eight rooms from its
arm. Its fingers are its legs, its tools and its doorstops, and the arm wants five of them back.

    stet build
    tmp/main

It needs a UTF-8 terminal of at least 80 by 24, and looks best in 256 colors.

The game saves itself as you play, and the next start resumes it. The save is `hand/save` under
XDG_STATE_HOME, or else under `~/.local/state`, and `--save FILE` uses FILE instead. If that's
unreadable, damaged, not a save or in use, the program leaves it alone, says why and exits with 1.
The save may be a symbolic link, as to a synced folder. To begin afresh, with no bests, quit and then
remove the file. A save that's removed while the game runs is made again.

"Not saved" shows if saving fails, if something else takes the save's place, or if the disk falls a
second behind. Otherwise a kill loses at most the last second's play, provided that nobody touched the
save in that second. Quitting and Ctrl-C wait for the last save, however long it takes.

## How to play
The hand has a socket on each side, and one for a thumb. A finger pulls it only toward that finger's
own side, so with two fingers you have two directions.

| Finger | Besides crawling, it |
|-|-|
| magnetic | climbs steel on its side |
| springy | leaps a pit on its side |
| stiff | props a door open, or as the thumb lets the other fingers grip ladders and levers |

Any finger can be left on a switch to hold it. You can swap fingers on floor, on a switch or in a
doorway, so choose before you set out over grating. Belts and sweepers move after each step.
The hand's panel says what each arrow would do, and if the machines would push you straight back.

| Key | |
|-|-|
| arrows | take a step |
| Space | wait a step |
| two of `w` `a` `s` `d` `e` `f` | swap what's in two places: north, west, south, east, the thumb, the floor |
| `]`, `[` | turn the four sides one place round: clockwise, the other way |
| Esc | let go of a half-made swap |
| `z` or Backspace (or Ctrl-H), `r` | undo, restart the room |
| `m` | list the rooms and your bests, and go back to one by its number |
| `h`, `?`, `q` | hint, help, quit |

For example, `d` `s` moves the east finger to the south socket, `f` `d` fits the finger that you're
standing on in the east socket, and `d` `f` puts it down again.

At a corner, `]` moves what's in each side socket one place clockwise: north to east, east to south,
south to west and west to north. `[` goes the other way. Empty sockets go round too, and the thumb and
the floor stay as they are. Either key counts as one swap: it works where a swap does, takes no time,
is one move and one undo, and warns you first if it would leave the hand unable to move.

## Limits
- A closed terminal, or a signal such as SIGTERM, waits for the last save for up to 30 seconds.
- A `[` does nothing if it's the next key after an Esc, and comes within half a second, since it may be
  part of an arrow. So a slow link can lose an arrow, and one that lags longer can turn the fingers.
- A disk with no locks is refused.
- Ctrl-Z doesn't save first.
- A damaged save has no second copy.

## What's proved
These hold in any room, and not just in the game's eight. They start from a room's squares and the
player's commands. What's drawn, and which key gives which command apart from `y`, are only tested.

- **Fingers.** Each has one place, and no two share a socket or a square. No step, swap or machine
  loses a finger, adds one or changes its kind, and nor does an undo, a restart, choosing a room or
  resuming a game.
- **Moves.** The hand can crawl, climb, leap or pull just when its fitted fingers and the squares in
  front of it allow that, counting sweepers and whether a door is open. A crawl or a climb goes one
  square, a leap goes two and lands only on clear ground, and a blocked move changes nothing. The
  message is "The machines pushed you straight back." just when a crawl, climb or leap ended where it
  began.
- **Swaps.** One is allowed just when the hand is on floor, on a switch or in a doorway, it changes
  something, and no door would crush the finger. It exchanges what its two places hold, and nothing else
  moves. A refused swap, half a swap, a hint or a dialog moves nothing.
- **Turning the fingers round.** That's allowed on the same ground, unless all four sides hold the same.
  It moves each side finger one socket in the chosen direction, and moves nothing else. In the rules
  below, it counts as a swap.
- **The warning.** An allowed swap is held back just when it would leave the hand unable to move, and
  only the `y` key then makes it. Once you've said no, a later `y` doesn't. The hand is able to move if
  some crawl, climb or leap ends on another square after the machines' turn. Pulling a lever never counts.
- **Machines.** After a step or a wait the belts have one turn, then each sweeper has one, and then
  the exit is checked. Nothing moves between those turns, or after them. No other command moves the
  machines, except an undo, a restart or choosing a room. A belt carries its load one square if there's
  room, and a sweeper drives or turns around by the rules in NOTES.md. They never change the fitted
  fingers. Each moves the hand only onto clear ground, and leaves a finger only on floor, a switch, a
  belt or a tunnel of the same room.
- **Exits.** An exit leads to the next room just when the hand has enough fingers. The arm takes a
  hand that reaches it with five, and never has one with fewer.
- **Counts and bests.** A step, a wait or a swap that changes the factory adds one to the room's count,
  and to the total that the ending shows. The room's count starts at 0 each time you come in, restart or
  choose the room. In play, a best is only set by the move that finishes its room, to the room's count
  if that's lower. No command raises a best, or takes away a best or a reached room.
- **Going back.** Undo takes back the last change, with both counts, and skips commands that changed
  nothing. A restart goes back to when the room's count was last 0. Choosing a room puts back the factory
  and the total from when a step or a wait last brought the hand there. That room 1 starts the journey
  over, and that you can't choose a room before you've reached it, are only tested.
- **Saving.** The game keeps a list of the actions that changed it, and resumes by playing them again.
  No change is left off that list. Starting writes to no file that's already there, and saving goes ahead
  only if what it read from the file is the beginning of that list. Looking to see whether the save is
  still there writes nothing. Reading and writing the file are only
  tested, and that includes telling a save from another file. So is that a resumed game has the
  position, counts and bests of the saved one.
- **Quitting.** In a window of any size, a game that's unfinished or "Not saved" quits only at a `y` to
  the question about quitting, and that `y` makes no swap. This doesn't cover Ctrl-C and signals, which
  end it without asking. When "Not saved" shows is only tested.

The proofs say nothing about a call that panics, as one does on a plan with an unknown symbol, no
entrance, or two fingers on a square. That's checked at run time, and the tests load all eight rooms.

## What's only tested
- All that's drawn. Tests read the board and the hand's panel back, and compare each move that's
  offered, the grip, doors, belt arrows, sweepers and fingers with what then happens. They check that
  both are current after each key of the walkthrough, and that a swap that's held back shows its warning.
  They press each arrow all along the walkthrough and in random rooms, to check that a move that's
  offered takes the hand to another square, and that the palm frowns just when none is offered.
  They also check that the board's pictures stand out from their backgrounds in 256 colors and in 16.
- Which key gives which command, apart from `y`, and which reason is given for a blocked move.
- That `q` brings up the question, which stays open through a resize, and that a small window takes no
  other key until then. That `q` quits at once at the ending while saving works.
- That `[` and `]` do nothing in a dialog, in a small window or at the ending, and what a refusal says.
- How a plan's symbols become squares, fingers and sweepers.
- Which finger goes first where two belts meet, and that a full ring of belts stands still. Neither
  happens in these eight rooms. A slow model of the machines checks where everything ends up after a
  step or a wait, in those rooms and in random ones.
- That a long game takes no more copying for each key than a short one, and that the built game
  resumes and takes keys quickly after 20,000 moves.
- That replaying a journal gives back the whole game, after random play. A plain model checks the
  counts, the bests and the rooms on the way. The screen's counts, the list of rooms and the ending's
  sum are read back.
- That quitting, Ctrl-C, a signal and a closed terminal lose nothing, that a kill loses at most a
  second unless the screen says "Not saved", and that no kill, power cut or failing disk spoils a save.
  Power cuts and failing disks are simulated. Slow disks are too, and a script delays the built game's
  real syncs. A disk that garbles a sector as its power fails could still damage a save.
- That a save that's removed, replaced or damaged is noticed within a second, and that a sound one isn't
  written while you're idle. A foreign or damaged file that's copied over it is left alone, even in the
  middle of a slow save, though one that lands in the instant between a look and a write could be
  missed.
- That a link to the save works, that an arrow that comes apart turns nothing, and that Ctrl-H undoes.
- That a save from before there were `[` and `]` resumes, with its history and bests, and is saved again.
- That a damaged or busy save is refused, where the save goes, and when "Not saved" shows.
- That the game can always be won. A walkthrough is played through the keyboard from start to end.
  Every exit but one takes all the fingers there are, and a full search of that one room shows that
  the same kinds of finger always leave it. That covers a chosen room too, since it's as the hand once
  came into it. Inside a room you can get stuck, and then undo or restart.

The rooms are in src/factory.stet, the rules in src/hand.stet, src/world.stet and src/machines.stet,
the terms that their claims use in src/terms.stet, the save in src/save_file.stet and
src/save_format.stet, and the spoilers in src/walkthrough.tests.
