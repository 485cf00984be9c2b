# Notes

## Open questions about the spec
There are none.

## Rules that must always hold
A press of `[` or `]` counts as a swap in all of these notes.

1. Each finger is in exactly one socket or one place in the factory. None is lost, copied or changed,
   and no two share a place. Resuming a game or choosing a room is no exception.
2. What the hand can do depends only on which fingers are in which sockets, and on what's in front of
   it. The moves that the screen offers are the moves that work: if the panel offers a crawl, a climb
   or a leap, that key leaves the hand on another square.
3. No swap leaves the hand unable to move unless the player was warned and said yes.
4. A step or a wait gives the belts one turn and each sweeper one turn, and nothing moves any further.
   Machines move at no other time. They never take a fitted finger, or put the hand where it can't be.
5. The arm takes the hand back only with five fingers.
6. The game can always be won. However the player reached a room, it can be finished from its start,
   and so can any room that can be chosen.
7. `q` alone never ends an unfinished game, or any game that's "Not saved", and a `y` that answers the
   question about quitting never makes a swap.
8. A resumed game has just the position, counts, history, rooms and bests that were saved. So has one from
   before there were `[` and `]`, which can be played on and saved like any other. A file that isn't an
   earlier save of this game is never changed, and no kill or power cut spoils a save.
9. A best is a count with which the player really finished that room, and it never goes up. Undo takes
   away no best and no reached room.
10. `[` and `]` move each side finger by one socket, and move nothing else.
11. Unless the screen says "Not saved", a kill loses at most the last second's play, provided that nobody
    touched the save in that second.

## Other rules

### Moving
- The hand never turns, and a finger in the thumb socket isn't a leg.
- A blocked move isn't a step. Pulling a lever is one, and reverses every belt in that room.
- A crawl or a climb goes one square, and a leap goes two. Any finger gets the hand off steel or a ladder.
  A leap can't land on either, or on a sweeper.
- The hand is "unable to move" if no crawl, climb or leap would end on another square just then. Pulling
  a lever or waiting doesn't count, even if a sweeper would shove the hand or clear its way. The palm
  frowns just when the panel offers none of those three moves.
- A crawl, climb or leap that the machines would undo is listed, dim, as "pushed straight back". It's
  still a step, and a message says what happened until the next command.
- Each exit takes a number of fitted fingers, and is one way. Fingers that are left behind stay there.

### Swapping
- A swap that would change nothing is refused, with a message. So are `[` and `]` if all four sides hold
  the same kind of finger, or are all empty.
- A door can't close on the hand or on a doorstop. Only a stiff finger may be put down in a doorway.
- `[` and `]` drop a half-chosen swap, even when they're refused.

### Machines
- Only the hand's room moves.
- A belt carries its load one square, and holds what it can't deliver. A sweeper that can't shove what's
  in its way, or reaches the end of the floor or grating, spends that step turning around.
- Machines move a loose finger only onto floor, a switch, a belt or a tunnel that's free.

### Counting and going back
- A room's count starts at 0 when the hand comes in, and at a restart or a choice. Each step, wait or
  swap adds one to it and to the ending's count. A best includes the finishing move.
- Undo goes back through every room, restart and choice, and puts both counts back.
- A restart goes back to the start of the present visit, and adds one to the ending's count.
- A choice puts the factory and the ending's count back as they were when a step or a wait last brought
  the hand into that room, even if that was undone. Room 1 starts the journey over.
- A step, a wait, a restart or a choice that changes neither the factory nor a count isn't counted, and
  leaves nothing to undo. There's one exception: a choice that only changes which of two like fingers is
  where looks like no change, but still takes an undo.

### Keys and dialogs
- While a dialog or the warning is open, only its own keys work. The list of rooms takes a reached room's
  digit, Esc and `m`, and opening it drops a half-chosen swap.
- The ending takes only `z` or Backspace, `m` and `q`.
- In a window smaller than 80 by 24, the game pauses, asks for a larger one, and takes only `q`.
- The Esc of an arrow that comes apart on a slow link acts as any Esc does, so it may close a dialog.
- A digit that's the next key after Alt-`[`, and comes within half a second, does nothing. That's how a key
  such as F5 looks if it comes apart after its `[`.

### Quitting
- In a window of any size, `q` quits at once if the game is finished and saved, and otherwise asks. Then
  `y` quits, and `n` or Esc goes back. Asking drops a swap that's half chosen or waiting for a yes, and
  closes the help or the list of rooms.
- The question stays open through a resize, or if saving recovers, and always says whether the game is
  saved. In a small window it's "Quit? Your game is saved. y or n", or "Quit and lose your latest moves?
  y or n".
- If the last save lags, the game's screen gives way to "Not saved" and "Waiting for the disk to take
  your latest moves.", and no key does anything. If it fails, a line on standard error says why, and the
  exit code is as usual.

### Saving
- Messages, dialogs and unmade swaps aren't saved. A finished game resumes at the ending.
- A new game is saved as it begins, so its file is in use from then on. An empty file isn't a save.
- No key waits for the disk. "Not saved" shows from a failed save, or from a little before the file lags
  a second behind, until the file has caught up. Saving is tried again by itself.
- A game is also played as "Not saved" if its save can be read but not written, or if there's no `--save`,
  XDG_STATE_HOME or HOME.
- A save that's removed or changed is noticed within a second, with no key, even at the ending. An earlier
  save of the same game is brought up to date. Anything else is left alone until it's removed.
- Nothing is written to a sound save that already holds the whole game, while idle or on quitting.
- A save that's a symbolic link stays one. If it leads to nothing, at the start or later, the game is saved
  where it leads, but the folder for that isn't made.
- A release from before `[` and `]` refuses a save that has either as damaged, and leaves it alone.
