# Hand Returning to Work

A puzzle game for the terminal. A robot hand has fallen into the scrap bin, eight rooms from its
arm. Its fingers are its legs, its tools and its doorstops, and the arm wants five of them back.

    stet build
    tmp/main

It needs a UTF-8 terminal of at least 80 by 24, and looks best in 256 colors. It saves nothing.

## How to play
The hand has a socket on each side, and one for a thumb. A finger pulls it only toward that finger's
own side, so with two fingers you have two directions.

| Finger | Besides crawling, it |
|-|-|
| magnetic | climbs steel on its side |
| springy | leaps a pit on its side |
| stiff | props a door open, or as the thumb lets the other fingers grip ladders and levers |

Any finger can be left on a switch to hold it. You can swap fingers on floor, on a switch or in a
doorway, so choose before you set out over grating. Belts and sweepers move after each step.

| Key | |
|-|-|
| arrows | take a step |
| Space | wait a step |
| two of `w` `a` `s` `d` `e` `f` | swap what's in two places: north, west, south, east, the thumb, the floor |
| Esc | let go of a half-made swap |
| `z` or Backspace, `r` | undo, restart the room |
| `h`, `?`, `q` | hint, help, quit |

For example, `d` `s` moves the east finger to the south socket, `f` `d` fits the finger that you're
standing on in the east socket, and `d` `f` puts it down again.

## What's proved
- Each finger has one place, and no two share a socket or a square. No step, swap or machine loses
  a finger, adds one or changes its kind.
- Whether the hand can crawl, climb, leap or pull follows from its sockets and the two squares in
  front of it, by the rules above. Which socket faces which way, and what's on those squares, such
  as whether a door is open, are only tested.
- A swap exchanges what its two places hold. One that's allowed is either made, leaving the hand able
  to move, or held back for a warning with nothing changed. The meaning of "able to move", and the
  dialog that shows the warning and takes the answer, are only tested.
- No step or machine changes the fitted fingers, or puts the hand in a wall, a pit, a lever or a
  tunnel.
- The arm never has the hand with fewer than five fingers. That it takes one with five is only tested.

## What's only tested
- How belts, sweepers, switches and doors behave, undo and restart, and all of the screen.
- That the game can always be won. A walkthrough is played through the keyboard from start to end.
  Every exit but one takes all the fingers there are, and a full search of that one room shows that
  the same kinds of finger always leave it. Inside a room you can get stuck, and then undo or restart.

The rooms are in src/factory.stet, the rules in src/hand.stet, src/world.stet and src/machines.stet,
and the spoilers in src/walkthrough.tests.
