# Notes

## Rules that must always hold
1. The notebook never rules out the place where a guest really is, and never clears the real thief.
2. Nothing unseen is given away. The notebook knows only what the beam showed on the screen, and how
   fast the guests walk. A check goes only by the player's keys, the notebook and what the beam has
   shown. Until the player has answered, the screen tells nothing more, apart from which chairs are
   taken at the end.
3. The beam never lies. It shows a silhouette at once, and a face only after resting on it.
4. The beam turns 15 degrees in a tenth of a second at most, whichever key turns it.
5. Guests never jump, walk through the table or turn into one another.
6. When the power returns, every guest is in exactly one chair, and no two share one.
7. A right answer is marked right, and a wrong one wrong.
8. The replay shows what really happened.
9. `Backspace` erases one name at most, and never writes one.
10. The same seed, evening and number of new cases always give the same case.
11. Once the beam shows a figure on the marked tile, it keeps them lit until the check ends, and
    never loses them, so long as nobody else comes within two tiles.
12. No key that's pressed before the naming screen appears writes a name or chooses a line there.
13. A `??` in the dark never hides a chair, or a place where a guest could be. It takes the first
    tile that's neither, of those above, below, right and left of its silhouette, and is left out if
    there's none. It may touch another figure.

Rules 2 and 12 go by what the game has sent to the terminal. While a terminal takes no output, the
game plays on, and the frames in between are never shown. So the player can count on those two rules
only on a terminal that keeps up.

## Other rules that a player would notice
### The guests
- Guests all take their steps on the same beat, one tile up, down, left or right every 0.6 seconds.
- Guests take turns to get up. They may detour, lurk, or go back to the chair that they left.
- Two guests can squeeze onto one tile. The beam then shows a huddle, and both faces start again.

### The beam and the notebook
- Nothing casts a shadow, so the beam shows everyone in its cone.
- The gauge beside a silhouette follows a guest who steps within the beam, as someone watching
  would, so it can tell two silhouettes apart when the notebook can't.
- Each of a gauge's eight segments fills only once its whole eighth of the light has fallen, so a
  silhouette's gauge is never full.
- The caption leaves out any figures that don't fit on its line, and then ends with `…`.
- The notebook doesn't know the guests' habits: that they avoid other chairs, or must end in one.
- The notebook doesn't reason across chairs, so "Could be" can offer a guest who's the only
  candidate for another chair. That last deduction is the player's.

### Swings and sweeps
- A swing takes the shorter way, or goes clockwise if the two are equal. It ends a sweep or a check,
  and replaces any unfinished turn or swing.
- `0` goes by the notebook as of the key press. It chooses among the directions that are nearest to
  a place where the guest could be. Of those that light equally many places, it takes the shortest
  turn, and then goes clockwise. It takes that best guess even when a figure is lit.
- That swing marks nothing. The guest stays followed, and following someone else, or nobody, doesn't
  change it.
- A sweep goes the way that the beam last really turned, and clockwise at first. A check's turns
  don't count. But `Space` during an unfinished turn or swing sweeps that way, even if the beam
  hasn't moved yet.

### Checks
- A doubt is a lit tile that shows a huddle, a silhouette that could be several guests, or a
  silhouette out of a chair who could have the brooch while several guests could. It's remembered
  for 1.0 seconds after it was last shown, inclusive, or until its tile is lit and shows no doubt.
- If a guest is being followed, `Tab` goes by who each doubt could be when it was last shown. With
  no doubt to mark, the beam goes on as it was.
- A check turns the beam by the shorter way to the direction that's nearest the mark. After each
  tenth of a second, the mark moves if its tile is lit and empty, and distance counts across plus
  down. With no figure to move to, the check is lost once the beam has reached its direction. It
  ends with a guest as soon as the mark is on a lit figure that's no doubt.
- Among doubts or figures that tie, the mark goes to the topmost, and then the leftmost.
- After a check, a beam that wasn't sweeping stays still, and drops its unfinished turn or swing.
- `Space` ends a check and holds the beam still. `←`, `→` and `1` to `8` end it and do their usual
  jobs. So does `0`, if a guest is followed. Following a guest leaves it running.
- A check's result, or `nothing to check`, is in the room's title for two seconds, or until the next
  `Tab`. A check that's ended by a key or by the power's return has no result.

### The clock and the last look
- The clock stops while the terminal is smaller than 80 by 24. Checks, doubts, results and the last
  look go by that clock, so they freeze then, and in a pause.
- The last look, from 54.0 to 55.0, has the room, the notebook and the caption as the beam shows
  them at 54.0. `The power is coming back…` replaces the countdown and the battery, the title is
  `Dining room`, and nothing is marked. No face gains light.

### Naming
- On the naming screen, the guests hide behind their menus. The player sees which chairs are taken,
  and the notebook isn't told even that.
- A guest can be named for only one chair, and an answer can't be submitted with a blank line.
- `Backspace` leaves the cursor on the line that it erased. On a blank line, it goes by which line
  was named most recently, of those that still have a name. The brooch's line counts like any other,
  and writing over a name names that line anew.

### The replay and new cases
- The replay runs at twice the real speed, and ends at 54.0. It has no marks or results of checks.
- It shows a huddle as two initials. One of three or more has a `+` after the initial of the guest
  who's followed, or else the thief's, or else the first.
- Each evening has its own case, which is still there after a look through the others. `n` deals
  every evening a fresh one.
