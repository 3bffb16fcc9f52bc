# Six Suspects, One Flashlight

A game for the terminal. The lights have failed, and six dinner guests are creeping between eight
chairs, one of them with the stolen brooch. You're on the table with a flashlight. In 54 seconds the
power returns, and you have to say who sits where, and who the thief is. A replay then shows what
really happened.

    stet build
    tmp/main             # or tmp/main --seed 7, to get the same cases each time

It needs a terminal of at least 80 by 24, and looks best with 256 colors or more.

## How to play
- **Sweep.** Each guest's letter spreads over the floor, and over their map in the notebook, to
  wherever they could have walked. The beam wipes out the places where they aren't.
- **Stop for the right faces.** A silhouette in a guest's color can only be that guest. One that's
  marked `??` could be several, so rest the beam on it. That takes 0.8 seconds at first and 2 by the
  end, as the battery fades, and all that time the other paths are mixing.
- **Watch the walkers.** Make out a face away from its chair, and you also see whether they hold the
  brooch, `◆`.

| When | Keys |
|-|-|
| Before | `←` `→` choose how many guests walk at once, and `Enter` begins |
| In the dark | `←` `→` turn, `1` to `8` swing to a chair, `Space` starts or stops a sweep, `a` to `f` show one guest's places alone, and `p` pauses |
| Naming | `a` to `f` name a guest, `↑` `↓` or `1` to `8` choose a line, `Backspace` erases, and `Enter` submits |
| The replay | `Space` pauses, `←` `→` step, `a` to `f` follow a guest, and `n` starts a new case |

`q` quits at any time.

## What's proved
For every seed, and however the beam is moved:
- The notebook never rules out a guest's true place, and never clears the real thief.
- With each step, a guest's possible places grow by exactly one step's walk. A look never adds to
  them, and removes each place where it saw nobody, or someone else's face.
- What the beam reports is true, and is about the lit tiles only. It reports a face only once that
  has gathered enough light without a break.
- Each guest moves at most one tile at a time, and never onto the table. The brooch never changes
  hands.
- When the power returns, each guest is in exactly one chair, and no two share one.
- A line of your answer is marked right exactly when it's true.

The build also refuses any code in the notebook, or in the screens before the verdict, that asks for
the guests' true places.

## What's only tested
- That the notebook can be rebuilt from the looks and the time alone, and that it makes its further
  deductions, such as naming a silhouette by elimination. It reasons about one tile at a time, so
  you can sometimes work out more than it does.
- The beam's shape, how long a face takes, and that careful play pays off and finds the thief.
- That the search for a guest's route ends, and that nobody sits on a lap partway through.
- The keys, the screens, adding up the score, and that the replay draws what happened.

Indexes and arithmetic that aren't proved are checked as the game runs.

## The code
| In src/ | What it has |
|-|-|
| room, guests, party | The floor, and what the guests really do on it |
| beam, look, notebook | What the player sees, and what follows from it |
| round, steering, answer, replay, app | A case from start to finish, with no screen |
| main, view, screen | The terminal, the keys and the layout |
| paint, floor_plan, dark_room, and the `_page` files | The drawing |
