# Hand Returning to Work

This is a puzzle game for the terminal. A robot hand has fallen into the scrap bin, eight rooms from its
arm. Its fingers are its legs, its tools and its doorstops, and the arm wants five of them back.

## Try it
You need Stet to build the game, and a UTF-8 terminal of at least 80 by 24 to play it. It looks best in
256 colors. These commands start a new game, with a save of its own:

    stet build
    tmp/main --save tmp/example

The room is on the left, and the hand's panel is on the right. The hand has one finger, in its east
socket, so the panel offers only "→ crawl".

| Press | The screen then says |
|-|-|
| Right, Right | "Moves: 2" |
| `d` | "Swap the east socket (stiff finger) with what?" |
| `s` | "↓ crawl" and "→ no finger", since the finger is now in the south socket |
| Down | "Moves: 4" |
| `q` | "Quit?" and "Your game is saved." |

Press `y` to quit. The same command resumes that game, and `tmp/main` by itself uses your usual save.

## How to play
The hand has a socket on each side, and one for a thumb. A finger pulls it only toward that finger's
own side, so with two fingers you have two directions.

| Finger | Besides crawling, it |
|-|-|
| magnetic | climbs steel on its side |
| springy | leaps a pit on its side |
| stiff | props a door open, or as the thumb lets the other fingers grip ladders and levers |

Any finger can be left on a switch to hold it. You can swap fingers only on floor, on a switch or in a
doorway, so choose before you set out over grating. A swap takes no time, and the game warns you before
one that would leave the hand unable to move. After each step or wait the belts move, then the sweepers,
and then an exit takes the hand if it has enough fingers. If you get stuck, undo or restart the room.

| Key | What it does |
|-|-|
| arrows | take a step |
| Space | wait a step |
| two of `w` `a` `s` `d` `e` `f` | swap what's in two places: north, west, south, east, the thumb, the floor |
| `]`, `[` | turn the four sides one place round: clockwise, the other way |
| Esc | let go of a half-made swap |
| `z` or Backspace (or Ctrl-H), `r` | undo, restart the room |
| `m` | list the rooms and your bests, and go back to one by its number |
| `h`, `?`, `q` | hint, help, quit |

So `f` `d` fits the finger that you're standing on in the east socket, and `d` `f` puts it down again.
`]` and `[` each count as one swap. Empty sockets go round too, but the thumb and the floor stay as they are.

## Saving
The game saves itself as you play, and the next start resumes it. The save is `hand/save` under
XDG_STATE_HOME, or else under `~/.local/state`, unless `--save FILE` names another. It may be a symbolic
link, as to a synced folder. If it's unreadable, damaged, not a save or in use, the program leaves it
alone, says why and exits with 1. To begin afresh, with no bests, quit and then remove the file. A save
that's removed while the game runs is made again.

"Not saved" shows if saving fails, if something else takes the save's place, or if the disk falls a
second behind. Quitting and Ctrl-C wait for the last save, however long it takes.

## Limits
- A kill can lose the last second's play. It can lose more while "Not saved" shows, or if something
  touched the save in that second.
- A closed terminal, or a signal such as SIGTERM, waits for the last save for up to 30 seconds.
- A `[` does nothing if it's the next key after an Esc, and comes within half a second, since it may be
  part of an arrow. So a slow link can lose an arrow, and one that lags longer can turn the fingers.
- A disk with no locks is refused.
- Ctrl-Z doesn't save first.
- A damaged save has no second copy, and a disk that garbles a sector as its power fails could damage one.
- A file that's copied over the save in the instant between a look and a write could be written into.

## What's proved
`stet prove` proves these for any room and any commands, and not just for the game's eight rooms.

- **Fingers.** Each is in one place, which no other shares. Nothing in play, and no undo, restart, choice
  of a room or resuming, loses one, adds one or changes its kind.
- **Moves.** The hand can crawl, climb, leap or pull just when its fitted fingers and the squares in
  front of it allow that. A blocked move changes nothing.
- **Swaps.** One is allowed just when the hand is on floor, on a switch or in a doorway, something would
  change, and no door would crush the finger. It exchanges what two places hold, or turns the four sides
  by one socket, and moves nothing else.
- **The warning.** An allowed swap is held back just when it would leave the hand unable to move, and only
  `y` then makes it.
- **Machines.** A step or a wait gives the belts and each sweeper one turn, and they get no other. They
  never take a fitted finger, and they move the hand only onto clear ground.
- **Exits.** An exit leads on just when the hand has enough fingers, and the arm takes it only with five.
- **Counts.** A step, a wait or a swap that changes the factory counts as one move. In play, a best is only
  set by the move that finishes its room. No best ever goes up, and no best or reached room is taken away.
- **Going back.** Undo takes back the last change. A restart goes back to when the room's count was last 0,
  and choosing a room goes back to when a step or a wait last brought the hand there.
- **Saving.** Every change goes on the list of actions that's saved. Starting writes to no file that's
  already there, and saving goes ahead only if what it read from the file is the beginning of that list.
- **Quitting.** Apart from Ctrl-C and signals, a game that's unfinished or "Not saved" quits only at a `y`
  to the question about quitting, and that `y` makes no swap.

The proofs say nothing about a call that panics, as one does if a room's plan has an unknown symbol, no
entrance, or two fingers on a square. That's checked at run time, and the tests load all eight rooms.

## What's only tested
`stet test --scripts` checks the rest.

- **The screen.** Tests read back what's drawn and said, and compare the moves on offer with what then happens.
- **Keys.** They check which key gives which command, in each dialog and in a small window, and keys that
  come apart on a slow link.
- **Rooms.** They check how a plan becomes a room, that only a reached room can be chosen, and that room 1
  starts the journey over.
- **Winning.** A walkthrough plays the whole game. Every exit but one takes all the fingers there are, and a
  search of that one room shows that the same kinds always leave it. So the game can always be won.
- **Machines together.** A slow model checks where everything ends up, even where two belts meet.
- **Resuming.** A resumed game has the position, counts, history and bests that were saved, even by an
  earlier release.
- **The save file.** Tests cover where it goes, reading and writing it, refusing it, other programs that
  touch it, when "Not saved" shows, and what a signal or a kill loses. Power cuts and failing disks are
  only simulated.
- **Speed.** The game still resumes and takes keys quickly after 20,000 moves.

NOTES.md has the finer rules, and AGENTS.md says where things are in the code. The spoilers are in
src/walkthrough.tests.
