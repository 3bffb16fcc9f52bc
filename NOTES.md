# Notes

## Open questions about the spec
- **Does the notebook know where everyone began?** It may use only what the beam revealed, so a
  round opens with a roll call: before the clock starts, the beam shows the face in each chair.
- **Why name the guests once the lights are on?** They hide behind their menus. The player sees
  which chairs are taken, and the notebook isn't told even that.
- **What does the brooch do?** The spec only says that one guest carries it. Here it shows when the
  thief's face is made out while they're away from a chair, and the player also names the thief.

## Rules that must always hold
1. The notebook never rules out the place where a guest really is, and never clears the real thief.
2. The notebook knows only what the beam showed and how fast the guests walk. Until the player has
   answered, the screen gives nothing else away, apart from which chairs are taken at the end.
3. The beam never lies. It shows a silhouette at once, and a face only after resting on it.
4. Guests never jump, walk through the table or turn into one another.
5. When the power returns, every guest is in exactly one chair, and no two share one.
6. A right answer is marked right, and a wrong one wrong.
7. The replay shows what really happened.
