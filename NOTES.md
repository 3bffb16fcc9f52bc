# Notes

## Open questions about the spec
None.

## Rules that must always hold
1. The notebook never rules out the place where a guest really is, and never clears the real thief.
2. The notebook knows only what the beam showed and how fast the guests walk. Until the player has
   answered, the screen gives nothing else away, apart from which chairs are taken at the end.
3. The beam never lies. It shows a silhouette at once, and a face only after resting on it.
4. Guests never jump, walk through the table or turn into one another.
5. When the power returns, every guest is in exactly one chair, and no two share one.
6. A right answer is marked right, and a wrong one wrong.
7. The replay shows what really happened.
8. `Backspace` erases one name at most, and never writes one.
9. The same seed, evening and number of new cases always give the same case.

## Other rules that a player would notice
- A round opens with a roll call. Before the clock starts, the beam shows the face in each chair.
- When the power returns, the guests hide behind their menus. The player sees which chairs are
  taken, and the notebook isn't told even that.
- The brooch shows when the thief's face is made out while they're away from a chair, and the player
  also names the thief.
- The gauge beside a silhouette is part of what the beam shows. It follows a guest who steps within
  the beam, as someone watching would, so it can tell two silhouettes apart when the notebook can't.
- The notebook doesn't reason across chairs, so "Could be" can offer a guest who's the only
  candidate for another chair. That last deduction is the player's.
- With no colors, a chair needn't show a cloud, and footprints may look alike.
- Guests all take their steps on the same beat, one tile up, down, left or right every 0.6 seconds.
- The notebook doesn't know the guests' habits: that they avoid other chairs, or must end in one.
- Guests take turns to get up. They may detour, lurk, or go back to the chair that they left.
- The thief always leaves their chair at least once.
- Two guests can squeeze onto one tile. The beam then shows a huddle, and both faces start again.
- A silhouette's `??` goes on a neighboring tile where nobody could be, and is left out if there's none.
- The caption leaves out any figures that don't fit on its line, and then ends with `…`.
- Nothing casts a shadow, so the beam shows everyone in its cone.
- The beam turns 15 degrees in a tenth of a second at most, even when it swings to a chair.
- A sweep goes the way that the beam last turned, and clockwise at first.
- The clock stops while the terminal is smaller than 80 by 24.
- A guest can be named for only one chair, and an answer can't be submitted with a blank line.
- `Backspace` erases the current line's name, and stays there. On a blank line, it moves to the line
  that was named most recently, of those that still have a name, and erases that. The brooch's line
  counts like any other, and writing over a name names that line anew. If every line is blank, it
  does nothing.
- `n` also gives up a case that's paused. It keeps the evening, and deals every evening a fresh case.
- Each evening has its own case, which is still there after a look through the others.
- The replay runs at twice the real speed.
- It shows a huddle as two initials. One of three or more has a `+` after the initial of the guest
  who's followed, or else the thief's, or else the first.
