# Notes

## Rules that must always hold
1. The notebook never rules out the place where a guest really is, and never clears the real thief.
2. Nothing unseen is given away. The notebook knows only what the beam showed on the screen, and how
   fast the guests walk. A check goes only by the player's keys, the notebook and what the beam has
   shown. Until the player has answered, the screen tells nothing more, apart from which chairs are
   taken at the end.
3. The beam never lies. It shows a silhouette at once, and a face only after resting on it.
4. The beam turns 15 degrees in a tenth of a second at most, whichever key turns it.
5. Guests never jump, walk through the table or turn into one another.
6. When the power returns, every guest is in exactly one chair, and no two share one.
7. A right answer is marked right, and a wrong one wrong.
8. The replay shows what really happened.
9. `Backspace` erases one name at most, and never writes one.
10. The same seed, evening and number of new cases always give the same case.
11. Once the beam shows a figure on the marked tile, it keeps them lit until the check ends, and
    never loses them, so long as nobody else comes within two tiles.
12. No key that's pressed before the naming screen appears writes a name or chooses a line there.
13. A `??` in the dark never hides a chair, or a place where a guest could be. It takes the first
    tile that's neither, of those above, below, right and left of its silhouette, and is left out if
    there's none. It may touch another figure.

Rules 2 and 12 go by what the game has sent to the terminal. While a terminal takes no output, the
game plays on, and the frames in between are never shown. So the player can count on those two rules
only on a terminal that keeps up.

## Other rules that a player would notice
- A round opens with a roll call. Before the clock starts, the beam shows the face in each chair.
- The last look, from 54.0 to 55.0, has the room, the notebook and the caption as the beam shows them
  at 54.0. `The power is coming back…` replaces the countdown and the battery, the title is
  `Dining room`, and nothing is marked. Nobody moves, the beam doesn't turn, and no face gains light.
  It isn't in the replay, which ends at 54.0.
- On the naming screen, the guests hide behind their menus. The player sees which chairs are taken,
  and the notebook isn't told even that.
- The brooch shows when the thief's face is made out while they're away from a chair, and the player
  also names the thief.
- The gauge beside a silhouette is part of what the beam shows. It follows a guest who steps within
  the beam, as someone watching would, so it can tell two silhouettes apart when the notebook can't.
- Each of a gauge's eight segments fills only once its whole eighth of the light has fallen, so a
  silhouette's gauge is never full.
- The notebook doesn't reason across chairs, so "Could be" can offer a guest who's the only
  candidate for another chair. That last deduction is the player's.
- With no colors, a chair needn't show a cloud, and footprints may look alike.
- Guests all take their steps on the same beat, one tile up, down, left or right every 0.6 seconds.
- The notebook doesn't know the guests' habits: that they avoid other chairs, or must end in one.
- Guests take turns to get up. They may detour, lurk, or go back to the chair that they left.
- The thief always leaves their chair at least once.
- Two guests can squeeze onto one tile. The beam then shows a huddle, and both faces start again.
- The caption leaves out any figures that don't fit on its line, and then ends with `…`.
- Nothing casts a shadow, so the beam shows everyone in its cone.
- A swing takes the shorter way, or goes clockwise if the two are equal. It ends a sweep or a check,
  and replaces any unfinished turn or swing.
- `0` swings to the followed guest, by the notebook as of the key press. Of the directions that are
  nearest to a place where they could be, it takes the one that lights the most of those places.
  Ties go to the shortest turn, and then clockwise. It takes that best guess even when a figure is
  lit, so it can swing away from the guest.
- That swing doesn't chase the guest or mark anything. The guest stays followed, and following
  someone else, or nobody, doesn't change it. With nobody followed, `0` does nothing.
- A sweep goes the way that the beam last really turned, and clockwise at first. A check's turns
  don't count. But `Space` during an unfinished turn or swing sweeps that way, even if the beam
  hasn't moved yet.
- The clock stops while the terminal is smaller than 80 by 24. Checks, doubts, results and the last
  look go by that clock, so they freeze then, and in a pause.
- A doubt is a lit tile that shows a huddle, a silhouette that could be several guests, or a
  silhouette out of a chair who could have the brooch while several guests could. It's remembered
  for 1.0 seconds after it was last shown, inclusive, or until its tile is lit and shows no doubt.
- `Tab` marks the doubt that was shown most recently. If a guest is being followed, it has to be one
  that could be that guest when it was last shown. With none, the beam goes on as it was.
- A check turns the beam by the shorter way to the direction that's nearest the mark. After each
  tenth of a second, if the marked tile is lit and empty, the mark moves to the nearest figure in
  the beam, two tiles away at most, counting across plus down. With no such figure, the check is
  lost once the beam has reached its direction. It ends with a guest as soon as the mark is on a lit
  figure that's no doubt.
- So a check may lose a guest who's just outside the beam, or pass to a neighbor.
- Among doubts or figures that tie, the mark goes to the topmost, and then the leftmost.
- After a check, a beam that was sweeping sweeps on. Any other stays still, and drops its unfinished
  turn or swing.
- During a check, `Tab` ends it, `Space` ends it and holds the beam still, and `←`, `→` and `1` to
  `8` end it and do their usual jobs. So does `0`, if a guest is followed. Following a guest leaves
  it running.
- A check's result, or `nothing to check`, is in the room's title for two seconds, or until the next
  `Tab`. A check that's ended by a key or by the power's return has no result.
- `Tab` and `0` work only in the dark, and not in a pause. The replay has no marks or results.
- A guest can be named for only one chair, and an answer can't be submitted with a blank line.
- `Backspace` erases the current line's name, and stays there. On a blank line, it moves to the line
  that was named most recently, of those that still have a name, and erases that. The brooch's line
  counts like any other, and writing over a name names that line anew. If every line is blank, it
  does nothing.
- `n` also gives up a case that's paused. It keeps the evening, and deals every evening a fresh case.
- Each evening has its own case, which is still there after a look through the others.
- The replay runs at twice the real speed.
- It shows a huddle as two initials. One of three or more has a `+` after the initial of the guest
  who's followed, or else the thief's, or else the first.
