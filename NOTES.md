# Notes

## Open questions about the spec
- If the save is a link that leads to nothing as the game starts, should a new game be saved there? The
  ticket says to save through a link, and to make a removed save again. For now it's saved there, even
  though a synced folder may just not have caught up yet.

## Rules that must always hold
1. Each finger is in exactly one socket or one place in the factory. None is lost, copied or changed,
   and no two share a place. Resuming a game or choosing a room is no exception.
2. What the hand can do depends only on which fingers are in which sockets, and on what's in front of
   it. The moves that the screen offers are the moves that work: if the panel offers a crawl, a climb
   or a leap, that key leaves the hand on another square.
3. No swap leaves the hand unable to move unless the player was warned and said yes.
4. A step or a wait gives the belts one turn and each sweeper one turn, and nothing moves any further.
   Machines move at no other time. They never take a fitted finger, or put the hand where it can't be.
5. The arm takes the hand back only with five fingers.
6. The game can always be won. However the player reached a room, it can be finished from its start,
   and so can any room that can be chosen.
7. `q` alone never ends an unfinished game, or any game that's "Not saved", and a `y` that answers the
   question about quitting never makes a swap.
8. A resumed game has just the position, counts, history, rooms and bests that were saved. A file that
   isn't an earlier save of this game is never changed, and no kill or power cut spoils a save.
9. A best is a count with which the player really finished that room, and it never goes up. Undo takes
   away no best and no reached room.
10. `[` and `]` move each side finger by one socket, and move nothing else.
11. A game that was saved before there were `[` and `]` resumes just as it did, with its history and
    bests, and can be played on and saved.
12. Unless the screen says "Not saved", a kill loses at most the last second's play, provided that nobody
    touched the save in that second.

## Other rules
- Settled by the owner: fingers are swapped only on floor, on a switch or in a doorway, and a swap takes
  no time.
- Settled by the owner: "unable to move" means that no crawl, climb or leap would end with the hand on
  another square just then, whether it lacks a finger, something is in the way, or a machine would put
  it straight back. Pulling a lever or waiting doesn't count, even if a sweeper would shove the hand.
  The warning doesn't look ahead to a wait, since a needless warning costs only one key.
- The hand never turns, and a finger in the thumb socket isn't a leg.
- A blocked move isn't a step. Pulling a lever is one, and reverses every belt in that room.
- A crawl, climb or leap that would end on the same square after the machines' turn is listed, dim, as
  "pushed straight back". It's still a step, and a message says what happened until the next command.
- The palm frowns just when no line of the panel offers a crawl, a climb or a leap.
- Any finger gets the hand off steel or a ladder. A leap can't land on either, or on a sweeper.
- After a step the belts move, then the sweepers, and then the exit is checked. Only the hand's room moves.
- A belt holds what it can't deliver. A sweeper that can't shove what's in its way, or reaches the
  end of the floor or grating, spends that step turning around.
- Machines move a loose finger only onto floor, a switch, a belt or a tunnel that's free.
- A door can't close on the hand or on a doorstop. Only a stiff finger may be put down in a doorway.
- Each exit takes a number of fitted fingers, and is one way. Fingers that are left behind stay there.
- Undo goes back through every room, restart and choice, and puts both counts back. A step that changes
  nothing at all, as one that's pushed back may, isn't counted and leaves nothing to undo.
- A room's count starts at 0 when the hand comes in, and at a restart or a choice. Each step, wait or
  swap adds one to it and to the ending's count. A best includes the finishing move.
- A restart goes back to the start of the present visit, and adds one to the ending's count.
- A choice puts the factory and the ending's count back as they were when a step or a wait last brought
  the hand into that room, even if that was undone. Room 1 starts the journey over.
- A restart or a choice that changes neither the factory nor a count leaves nothing to undo.
- Opening the list of rooms drops a half-chosen swap, and `m` does nothing while another dialog is open.
  The list takes only a reached room's digit, Esc and `m`.
- The ending takes `z` or Backspace, `m` and `q`. A finished game resumes there.
- A swap that would change nothing is refused, with a message.
- Wherever these rules say "swap", a press of `[` or `]` is one too. It changes nothing if all four sides
  hold the same kind of finger, or are all empty.
- Settled by the owner: a `[` or `]` that would leave the hand unable to move warns, and takes a `y`.
- `[` and `]` drop a half-chosen swap, even when they're refused. They do nothing while a dialog or the
  warning is open, in a small window, or at the ending.
- The Esc of an arrow that comes apart on a slow link acts as any Esc does, so it may close a dialog.
- A digit that's the next key after Alt-`[`, and comes within half a second, does nothing. That's how a key
  such as F5 looks if it comes apart after its `[`.
- A save with a `[` or a `]` in it is refused as damaged, and left alone, by a release from before those keys.
- In a window smaller than 80 by 24, the game pauses and asks for a larger one. There `q` shows
  "Quit? Your game is saved. y or n" instead, or "Quit and lose your latest moves? y or n" if saving has
  failed. Then `y` quits, `n` or Esc brings the request back, and the game's other keys do nothing.
- That's the same question as in play, so it stays open through a resize. Asking it drops a swap that's
  half chosen or waiting for a yes, and closes the help or the list of rooms.
- Settled by the owner: once the hand is on its arm, `q` quits at once while saving works, and asks as it
  does in play while saving fails, in a window of any size. `n` or Esc goes back to the ending.
- If saving recovers while the question is open, it stays open, and says that the game is saved.
- Messages, dialogs and unmade swaps aren't saved.
- "Not saved" also shows, and `q` asks as it does when saving fails, from a little before the file lags a
  second behind the game until the disk catches up. No key waits for the disk.
- If the file lags while the program waits for the last save, the game's screen gives way to "Not saved"
  and "Waiting for the disk to take your latest moves.", and no key does anything.
- A new game is saved as it begins, so its file is in use from then on. An empty file isn't a save.
- A save that fails is tried again by itself, and "Not saved" shows until one succeeds. If the last try
  fails as the program ends, a line on standard error says why, and the exit code is as usual.
- The game notices within a second if its save is removed or changed, with no key, in play and at the
  ending. A removed save is made again, and an earlier save of the same game is brought up to date.
  Anything else in its place is left alone, and the game is "Not saved" until that's removed.
- Nothing is written to a sound save that already holds the whole game, while idle or on quitting.
- The save may be a symbolic link, which stays one. If it leads to nothing, the save is made where it
  leads, but the folder for that isn't.
- A save that can be read but not written is resumed, and the game is "Not saved".
- With no `--save`, XDG_STATE_HOME or HOME, the game can be played, and is "Not saved".
