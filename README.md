# Six Suspects, One Flashlight

A game for the terminal. The lights have failed, and six dinner guests are creeping between eight
chairs, one of them with the stolen brooch. You're on the table with a flashlight. In 54 seconds the
power returns. After a last look, you have to say who sits where, and who the thief is. A replay then
shows what really happened.

    stet build
    tmp/main             # or tmp/main --seed 7, to get the same cases each time

A case depends only on the seed, the evening and how many times you've asked for a new case with
`n`, so friends who share a seed can compare their play. With no seed, each run draws its own.

It needs a terminal of at least 80 by 24, and looks best with 256 colors or more. With no colors,
as under `NO_COLOR`, a chair doesn't show that a guest could be in it, and all footprints in the
replay look alike.

## How to play
- **Sweep.** Each guest's letter spreads over the floor, and over their map in the notebook, to
  wherever they could have walked. The beam wipes out the places where they aren't.
- **Stop for the right faces.** A silhouette in a guest's color can only be that guest. One that's
  marked `??` could be several, so rest the beam on it. That takes 0.8 seconds at first and 1.7 by
  the end, as the battery fades, and all that time the other paths are mixing.
- **Watch the walkers.** Make out a face away from its chair, and you also see whether they hold the
  brooch, `◆`.
- **Find a guest with `0`.** Follow them with `a` to `f`, and `0` swings the beam to them, as `1` to
  `8` do for chairs. It stops there, and doesn't chase them. It only knows what the notebook does,
  so once their letter has spread, it aims where it lights the most of their places, and may miss.
- **Check a figure with `Tab`.** The beam swings back to the latest doubt of the last second: a
  huddle, a `??`, or a walker who could be the thief, while several guests could. It marks the tile,
  stays with the figure until the doubt is settled, and sweeps on if it was sweeping. The room's
  title gives the result. If you're following a guest, it only picks a figure that could be them.
  `Tab` again, or any key that steers the beam, ends the check.

When the marked tile turns out to be empty, the mark goes to the nearest figure in the beam, two
tiles away at most. So among close figures it may pass to someone else, and the result is then about
them. The notebook takes no account of the mark. A guest who has walked farther than that before the
beam gets back, or just out of its light, is lost.

When the time is up, the beam's last look stays on the screen for a second, and only `q` works. The
naming screen then takes keys at once. So a key that was meant for the dark, but is more than a second
late, does write a name, which `Backspace` erases. The game goes by what it has sent to the terminal,
and plays on if that lags or freezes. You may then miss looks, or reach the naming screen unawares.

| When | Keys |
|-|-|
| Before | `←` `→` choose how many guests walk at once, and `Enter` begins |
| In the dark | `←` `→` turn, `1` to `8` swing to a chair, `Space` starts or stops a sweep, `Tab` starts or ends a check, `a` to `f` follow a guest and show their places alone, `0` swings to that guest, and `p` pauses |
| The last look | Only `q` |
| Naming | `a` to `f` name a guest, `↑` `↓` or `1` to `8` choose a line, `Backspace` erases the line's name, or the latest one if the line is blank, and `Enter` submits |
| The replay | `Space` pauses, `←` `→` step, `a` to `f` follow a guest, and `n` starts a new case |

`q` quits at any time. A capital does just what its small letter does.

## What's proved
These hold for every seed, however the beam is moved. A *tick* is a tenth of a second, and a *look*
is all that the beam shows in one tick, including the gauge on each silhouette. The *roll call* is
the opening look at each chair. Two games are *alike* if they have the same time, beam direction,
look, notebook and choices of yours, whatever their guests are really doing.

**The guests**
- **Nobody jumps.** Each guest moves at most one tile at a time, and never onto the table. The
  brooch never changes hands.
- **Everyone ends in a chair.** When the power returns, each guest is in exactly one chair, and no
  two share one.
- **A seed's cases are fixed.** The seating, the thief and every walk follow from the seed, the
  evening and the number of new cases. Only asking for a new case changes that number: it adds one,
  and keeps the evening. That the cases differ from each other is only tested.

**The beam and the notebook**
- **The beam never lies.** What it shows is true, and is about the lit tiles only. It shows a face
  exactly when that has had enough light without a break, and the hands too if the guest is out of a
  chair. It turns by 15 degrees in a tick at most.
- **The notebook is never wrong.** It never rules out a guest's true place, and never clears the
  real thief.
- **It knows only what the beam showed.** It rules out nothing that fits the roll call, your looks
  and the guests' speed. What it writes at each tick depends only on what it had before, the time
  and that tick's look.
- **The last look comes before the questions.** The game stays at the final look for ten ticks, in
  which the guests, the beam and the notebook don't change. That each look reaches the screen is
  only tested.
- **It keeps up.** Each time that the guests can step, their possible places grow by exactly one
  step's walk. A look never adds a place, and removes those where it shows nobody, or someone else's
  face. Seeing a guest's face rules out all their other places. Empty hands clear a guest for good,
  and the brooch clears all the others.

**No secrets are given away before the verdict**
- **By the screen.** Games that are alike are drawn the same, colors and all. They stay alike for as
  long as the beam shows the same in both, and the same chairs end up taken.
- **By `Tab` or `0`.** Each does the same in games that are alike, and a check goes on the same way
  while they stay alike. Pressing either key changes neither the notebook nor the look.

**`Tab` and `0`**
- **A check names only a guest who's there.** They're really in the beam, within two tiles of the
  mark, and anything that it says about their hands is true. They may not be the figure that `Tab`
  first marked.
- **A check keeps its figure.** Once the beam shows a guest on the marked tile, they stay lit and
  marked, so long as nobody else comes within two tiles. That lasts until the check names them, you
  end it or the power returns. The beam has to be wide enough, which the build tries for every tile.
- **`0` swings toward a place where the guest could be.** It ends any sweep or check, and sets a
  swing by the shorter way. The beam has 24 directions. If the same one is nearest to all the
  guest's possible places, `0` takes that one. Otherwise it can miss them, even if they're in the
  beam already. With nobody followed, it changes nothing.

**The answer and the replay**
- **Erasing takes one name, and writes none.** It takes the current line's name. If that line is
  blank, it moves to one that has a name and takes that. If every line is blank, it changes nothing.
  That it picks the most recent name is only tested.
- **Marking is fair.** The answer that's marked is the one that you submitted. A line is marked
  right exactly when it's true, and the score counts just those lines. That the verdict's page marks
  against the final seating, and not an earlier one, is only tested.
- **The replay is of the round that you played.** Every tick is recorded, and watching never changes
  the record. A guest's footprints are places where that guest really was.

**Where the proofs stop.** They don't show that each key calls for the right action, or that a
screen draws the right thing, such as a check's result in the title. Those are tested, as listed
below. Nor do they rule out a crash or an endless loop.

As a further guard, the build refuses code in the notebook, the keys or the screens before the
verdict that directly asks for the guests' true places or the seed, or makes a replay.

## What's only tested
- **What the screens draw.** Tests read whole games back from the screen, cell by cell. They compare
  the floor, the caption, the maps, the notes and the "Could be" column with the notebook, and the
  figures, the `◆`, the verdict and the replay with the truth. Of all that, it's only proved that a
  silhouette's `??` is never given a chair, or a tile where a guest could be. With 16 colors or more,
  tests also check that each guest has their own, and that no text is the color of its background.
- **The keys and the timer,** including that they give nothing away. Two evenings that begin with
  the same seating are played with the same keys, and have to look the same until the beam tells
  them apart. Random keys in the last look have to change nothing, even if they're still waiting when
  the naming screen is due.
- **That the notebook learns nothing unseen.** An onlooker keeps a notebook from the screen alone, and
  the game's has to be the same after every tick.
- **The rest of a check:** what counts as a doubt, how long it's remembered, which one is marked,
  when the check ends, what the beam does afterwards, and how the mark and the result are shown.
  Whole games with random keys are compared with a plain model of those rules, apart from the
  drawing, which is read back from examples.
- **The rest of `0`:** which direction is nearest a place, its best guess, which keys replace its
  swing, and the way that the next sweep goes. The same games and model cover these.
- **The notebook's further deductions,** such as naming a silhouette by elimination, and that the
  roll call places everyone. It reasons about one tile at a time, so you can sometimes work out more
  than it does.
- **The room's and the beam's shapes,** which the proofs take as given. Also how many seconds a
  step and a face take, and that careful play pays off and finds the thief.
- **The guests' plans:** that the search for a route ends, that everyone begins in a chair, that
  the thief gets up, and that nobody sits on a lap partway through.
- **The answer's form and the replay's controls:** that there's a line for each chair that's taken,
  writing names and choosing lines, and which moment of the film is shown.

Indexes and arithmetic that aren't proved are checked as the game runs.

## The code
| In src/ | What it has |
|-|-|
| room, guests, party | The floor, and what the guests really do on it |
| beam, look, notebook | What the player sees, and what follows from it |
| doubts, check | What `Tab` marks, and how a check goes |
| round, steering, answer, replay, app | A case from start to finish, with no screen |
| main, view, screen | The terminal, the keys and the layout |
| paint, floor_plan, dark_room, and the `_page` files | The drawing |
