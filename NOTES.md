# Notes

## Open questions about the spec
None.

## Rules that must always hold
1. Each finger is in exactly one socket or one place in the factory. None is lost, copied or changed,
   and no two share a place.
2. What the hand can do depends only on which fingers are in which sockets, and on what's in front of
   it. The moves that the screen offers are the moves that work: if the panel offers a crawl, a climb
   or a leap, that key leaves the hand on another square.
3. No swap leaves the hand unable to move unless the player was warned and said yes.
4. A step or a wait gives the belts one turn and each sweeper one turn, and nothing moves any further.
   Machines move at no other time. They never take a fitted finger, or put the hand where it can't be.
5. The arm takes the hand back only with five fingers.
6. The game can always be won. However the player reached a room, it can be finished from its start.
7. `q` alone never ends an unfinished game, and a `y` that answers the question about quitting never
   makes a swap.

## Other rules
- Settled by the owner: fingers are swapped only on floor, on a switch or in a doorway, and a swap takes
  no time.
- Settled by the owner: "unable to move" means that no crawl, climb or leap would end with the hand on
  another square just then, whether it lacks a finger, something is in the way, or a machine would put
  it straight back. Pulling a lever or waiting doesn't count, even if a sweeper would shove the hand.
  The warning doesn't look ahead to a wait, since a needless warning costs only one key.
- The hand never turns, and a finger in the thumb socket isn't a leg.
- A blocked move isn't a step. Pulling a lever is one, and reverses every belt in that room.
- A crawl, climb or leap that would end on the same square after the machines' turn is listed, dim, as
  "pushed straight back". It's still a step, and a message says what happened until the next command.
- The palm frowns just when no line of the panel offers a crawl, a climb or a leap.
- Any finger gets the hand off steel or a ladder. A leap can't land on either, or on a sweeper.
- After a step the belts move, then the sweepers, and then the exit is checked. Only the hand's room moves.
- A belt holds what it can't deliver. A sweeper that can't shove what's in its way, or reaches the
  end of the floor or grating, spends that step turning around.
- Machines move a loose finger only onto floor, a switch, a belt or a tunnel that's free.
- A door can't close on the hand or on a doorstop. Only a stiff finger may be put down in a doorway.
- Each exit takes a number of fitted fingers, and is one way. Fingers that are left behind stay there.
- Undo goes back through every room. A restart counts as a move, so it can be undone. A step that
  changes nothing at all, as one that's pushed back may, leaves nothing to undo.
- A swap that would change nothing is refused, with a message.
- In a window smaller than 80 by 24, the game pauses and asks for a larger one. There `q` shows
  "Quit and lose this game? y or n" instead. Then `y` quits, `n` or Esc brings the request back, and
  the game's other keys do nothing.
- That's the same question as in play, so it stays open through a resize. Asking it drops a swap that's
  half chosen or waiting for a yes, and closes the help.
- Once the hand is on its arm, `q` quits at once, in a window of any size.
