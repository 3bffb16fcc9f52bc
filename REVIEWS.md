# Reviews
The bugs in both reviews of 2027-01-09 have been fixed, and their questions are settled in NOTES.md.

## 2027-01-09, of 0702ae7
One small bug. I saw no crash, no wrong verdict, and nothing given away.

**What I tried.** On a real terminal: whole rounds with no keys, with 100 random keys a second, with
`0` held down and at 400 by 110; resizing down to 1 by 1, Ctrl-Z, a paste, `NO_COLOR`, no terminal,
and the largest, smallest and malformed seeds; changing and erasing names, `Enter` twice, and
stepping past both ends of the replay. In tests that aren't committed: 6,000 parties, for shared
chairs, too many walkers and a thief who's hardly up; and 300 sweeping rounds over the three
evenings, with 4,168 checks and 32,400 trial presses of `0`, compared with the true places.

The examples use a seed's first Dinner party, and times are seconds since `Enter`.

### Bugs
1. **A swing that never moved the beam reverses the next sweep.** This is minor, and needs two keys
   within one tenth of a second.
   - Input: `--seed 7`, `8` and then `1` at 0.0, and `Space` at 1.0. `b` `0` `d` `0` in place of
     `8` `1` does the same.
   - Right: the beam is at 15 degrees at 1.1. It stayed at 0 for the whole first second, and
     NOTES.md says "A sweep goes the way that the beam last turned, and clockwise at first."
   - Seen: it's at 345, sweeping counterclockwise.

### For the owner to decide
1. **Should `0` swing away from a guest who's in the beam?** This bears on the open question in
   NOTES.md. With `--seed 7` and `Space` at 0.0, the beam is at 285 at 4.3, right on Ada, who shows
   as `AB?`. `a` and `0` then swing it to 315, where there's nobody, and the light on her face is
   lost. The ticket says that it stays still if it already points that way. The guess counts a bare
   dark tile the same as a lit figure who could be her. Of the 32,400 presses, 5,047 chose a
   direction that didn't light the guest's place, and in 968 of those the guest was lit at the
   press. It could prefer such a figure without giving anything away.
2. **Should a check give up on a guest who's only two tiles from the mark?** It does if they're just
   outside the beam. With `--seed 5`, `Space` at 0.0 and `Tab` at 7.9 mark Cora's tile, (3, -7). At
   8.4 the check is lost, with Cora at (1, -7). That was 12 of 4,053 checks of a single figure. It
   follows NOTES.md, but README.md left out "in the beam".
3. **Should a check for a followed guest end on someone else with no warning?** With `--seed 7`,
   `Space` at 0.0, and `a` and `Tab` at 4.8, the mark reaches Ada at 5.3. When she steps at 6.0, it
   passes to Basil, who's sitting beside her, and the title is `Dining room: Basil`. README.md gives
   this limit, and the notebook stays right. With nobody followed, 164 of the 4,053 checks ended on
   a guest other than the one who was marked.

## 2027-01-09, a second review, of 7e7786c
One more small bug. I saw no crash and no wrong verdict. The code is the same as in the review above,
so its bug and its questions still stand.

**What I tried.** On a real terminal: four signals and closing the terminal in mid-round, odd values
of `TERM`, a size of 0 by 0, a slow line, 600 new cases in one run, the last two seconds of the dark,
and 6,908 keys in bursts on the naming screen, compared with a model written from NOTES.md. In tests
that aren't committed: 9,000 parties, for a thief whose brooch could never be seen and for guests on
laps, with none of either; where each `??` is drawn in 60 sweeping rounds; 2,243 checks, for one
that doesn't end, of which the longest stayed 7.8 seconds with a huddle; and 1,500 rounds, for what
the notebook learns as the power returns.

The examples use a seed's first Dinner party, and times are seconds since `Enter`.

### Bugs
1. **"Could be" gives away a face that the player was never shown.** This is minor, and helps the
   player. It needs a face that's one tenth of a second short when the power returns.
   - Input: `--seed 7`, `Space` at 0.0, and `8` at any time from 51.3 to 52.6.
   - Right: chair 8 could be `ABCDEF`, or else the player is shown Cora's face before being asked.
     The last caption in the dark is `ABCDEF?`, and no face is drawn in the whole blackout. SPEC.md
     says that the notebook "uses only what the beam revealed". NOTES.md says so in rule 2, and that
     the guests hide behind their menus when the power returns.
   - Seen: the naming screen has `··C···` for chair 8, which is true, and rules Cora out of chairs 1
     to 4. This happened in 43 of 1,200 sweeping rounds that ended with a swing to a random chair.

### For the owner to decide
1. **Should keys that were meant for the dark write names?** The naming screen takes keys at once,
   and a player is busiest just then. With `--seed 7`, `a` `0` `3` `b` `0` just after 54.0 put Ada
   in chair 1 and Basil in chair 3, and the next question is about chair 4. Neither line is asked
   about again, though "Could be" rules Basil out of chair 3 if the beam was sweeping. The names are
   shown, and can be erased.
2. **Should a `??` keep off empty chairs, and away from other figures?** Both examples have `Space`
   at 0.0, and follow NOTES.md.
   - With `--seed 7` at 48.6, chair 3 is lit and empty, but is drawn as `??`, for the figure below
     it. Six seconds later, that's how the naming screen draws a chair that's taken.
   - With `--seed 3` at 10.4, the `??` for the figure at (6, 6) also touches Felix at (7, 5), whom
     the notebook has named. With no colors, he looks as doubtful as the others. That's rare: 19 of
     6,588 drawings of a named silhouette.
