# Notes

## Open questions about the spec
- The spec doesn't say where fingers can be rearranged. If that were possible everywhere, one finger
  would do for every direction, so the hand has to be on steady ground: floor, a switch or a doorway.
- It doesn't say whether a swap is a step. Here it isn't, so the machines wait while the player thinks.
- "Unable to move" is taken to mean that no step would end with the hand on another square just then,
  whether it lacks a finger, something is in the way, or a machine would put it straight back.

## Rules that must always hold
1. Each finger is in exactly one socket or one place in the factory. None is lost, copied or changed,
   and no two share a place.
2. What the hand can do depends only on which fingers are in which sockets, and on what's in front of
   it. The moves that the screen offers are the moves that work.
3. No swap leaves the hand unable to move unless the player was warned and said yes.
4. Conveyors and sweepers move once after each step, and at no other time. They never take a fitted
   finger, or put the hand where it can't be.
5. The arm takes the hand back only with five fingers.
6. The game can always be won. However the player reached a room, it can be finished from its start.
