# Six Suspects, One Flashlight

This is a game for the terminal, about keeping track of people whom you can hardly see. The lights
have failed, and six dinner guests are creeping between eight chairs, one of them with the stolen
brooch. You're on the table with a flashlight, and a notebook shows where each guest could be. In 54
seconds the power returns, and you have to say who sits where, and who the thief is. A replay then
shows what really happened.

## Play a first case
You need the Stet toolchain, and a terminal of at least 80 by 24. Run these commands in this folder:

    stet build
    tmp/main --seed 7

1. The game opens with a roll call, which shows the face in each chair. `Fe`, in chair 2, is Felix.
   Leave the evening at `Dinner party`, and press `Enter` to put out the lights.
2. Press `2` within ten seconds. The beam swings to chair 2 and shows a silhouette, `▟▙`. About a
   second later, the line under the room says `It's Felix.`
3. Press `Space` to sweep the room, and watch the guests' letters spread and shrink. Steer however
   you like with the keys below, since the beam doesn't change where the guests go.
4. When the power returns, the game asks `Who is in chair 1?` Type a guest's letter for each chair
   that's taken, and one more for the thief. This time, type `abfdec` and then `c`.
5. Press `Enter`. The verdict is `A flawless case!`, and the replay begins. Press `n` for a case
   whose answer you don't know, or `q` to quit.

Without `--seed`, each run draws a seed of its own. A case depends only on the seed, the evening and
how many times you've asked for a new case with `n`, so friends who share a seed can compare their
play.

The game looks best with 256 colors or more. With no colors, as under `NO_COLOR`, a chair doesn't
show that a guest could be in it, and all footprints in the replay look alike.

## The keys
The guests are Ada, Basil, Cora, Dmitri, Edith and Felix, and their keys are `a` to `f`.

| When | Keys |
|-|-|
| Before the dark | `←` `→` choose the evening, which sets how many guests walk at once, and `Enter` begins. |
| In the dark | `←` `→` turn the beam, `1` to `8` swing it to a chair, and `Space` starts or stops a sweep. `a` to `f` follow a guest and show their places alone, and `0` swings to that guest. `Tab` starts or ends a check, and `p` pauses. |
| In a pause | `p` goes on, `a` to `f` follow a guest, and `n` gives up and starts a new case. |
| In the last look | Only `q` works, for the second between the dark and the questions. |
| When naming | `a` to `f` name a guest, and `↑` `↓` or `1` to `8` choose a line. `Backspace` erases the line's name, or the latest one if the line is blank. `Enter` submits. |
| In the replay | `Space` pauses, `←` `→` step, `a` to `f` follow a guest, and `n` starts a new case. |

`Tab` and `0` work only in the dark, and not in a pause. `q` quits at any time. A capital does just
what its small letter does.

## How to play well
- **Sweep.** Each guest's letter spreads over the floor, and over their map in the notebook, to
  wherever they could have walked. The beam wipes out the places where they aren't.
- **Stop for the right faces.** A silhouette in a guest's color can only be that guest. One that's
  marked `??` could be several, so rest the beam on it. That takes 0.8 seconds at first and 1.7 by
  the end, as the battery fades, and all that time the other paths are mixing.
- **Watch the walkers.** Make out a face away from its chair, and you also see whether they hold the
  brooch, `◆`. The thief always gets up at least once.
- **Find a guest with `0`.** Follow them with `a` to `f`, and `0` swings the beam to them, as `1` to
  `8` do for chairs.
- **Check a figure with `Tab`.** The beam swings back to the latest doubt of the last second: a
  huddle, a `??`, or a walker who could be the thief, while several guests could. It marks the tile,
  stays with the figure until the doubt is settled, and sweeps on if it was sweeping. The room's
  title gives the result. If you're following a guest, it only picks a figure that could be them.
  `Tab` again, or any key that steers the beam, ends the check.

## What can go wrong
- **`0` can miss.** It only knows what the notebook does, so once a guest's letter has spread, it
  aims where it lights the most of their places. It stops there, and doesn't chase them.
- **A check can lose its guest, or pass to another.** When the marked tile turns out to be empty,
  the mark goes to the nearest figure in the beam, two tiles away at most. So among close figures it
  may pass to someone else, and the result is then about them. The notebook takes no account of the
  mark. A guest who has walked farther than that before the beam gets back, or just out of its
  light, is lost.
- **A very late key writes a name.** When the time is up, the beam's last look stays on the screen
  for a second, and the naming screen then takes keys at once. So a key that was meant for the dark,
  but is more than a second late, does write a name, which `Backspace` erases.
- **The game doesn't wait for a slow terminal.** It goes by what it has sent to the terminal, and
  plays on if that lags or freezes. You may then miss what the beam showed, or reach the naming
  screen unawares.

## What's proved
Stet's prover shows that these rules hold for every seed, however the beam is moved.

### The guests
- **Nobody jumps.** Each guest moves at most one tile at a time, and never onto the table. The
  brooch never changes hands.
- **Everyone ends in a chair.** When the power returns, each guest is in exactly one chair, and no
  two share one.
- **A seed's cases are fixed.** The seating, the thief and every walk follow from the seed, the
  evening and the number of new cases. Only asking for a new case changes that number: it adds one,
  and keeps the evening. That the cases differ from each other is only tested.

### The beam and the notebook
- **The beam never lies.** What it shows is true, down to the gauge on each silhouette, and is about
  the lit tiles only. It shows a face exactly when that has had enough light without a break, and
  the hands too if the guest is out of a chair. It turns by 15 degrees at most in each tick of the
  game's clock, which is a tenth of a second.
- **The notebook is never wrong.** It never rules out a guest's true place, and never clears the
  real thief.
- **The notebook knows only what the beam showed.** It rules out nothing that fits the roll call,
  what the beam has shown since and the guests' speed. What it writes at each tick depends only on
  what it had before, the time and what the beam shows then.
- **The notebook keeps up.** Each time that the guests can step, their possible places grow by
  exactly one step's walk. The beam never adds a place, and removes those where it shows nobody, or
  someone else's face. Seeing a guest's face rules out all their other places. Empty hands clear a
  guest for good, and the brooch clears all the others.
- **The last look comes before the questions.** The game stays there for ten ticks, in which the
  guests, the beam and the notebook don't change. That all that the beam shows reaches the screen is
  only tested.

### No secrets are given away before the verdict
Take two games whose guests are doing different things. Call them alike if the time, the beam's
direction, what it shows, the notebook and your own choices are the same in both.
- **The screen gives nothing away.** Games that are alike are drawn the same, colors and all. They
  stay alike for as long as the beam shows the same in both, and the same chairs end up taken.
- **`Tab` and `0` give nothing away.** Each does the same in games that are alike, and a check goes
  on the same way while they stay alike. Pressing either key changes neither the notebook nor what
  the beam is showing.

### `Tab` and `0`
- **A check names only a guest who's there.** They're really in the beam, within two tiles of the
  mark, and anything that it says about their hands is true. They may not be the figure that `Tab`
  first marked.
- **A check keeps its figure.** Once the beam shows a guest on the marked tile, they stay lit and
  marked, so long as nobody else comes within two tiles. That lasts until the check names them, you
  end it or the power returns. The beam has to be wide enough, which the build tries for every tile.
- **`0` swings toward a place where the guest could be.** It ends any sweep or check, and sets a
  swing by the shorter way. The beam has 24 directions. If the same one is nearest to all the
  guest's possible places, `0` takes that one. Otherwise it can miss them, even if they're in the
  beam already. With nobody followed, it changes nothing.

### The answer and the replay
- **Erasing takes one name, and writes none.** It takes the current line's name. If that line is
  blank, it moves to one that has a name and takes that. If every line is blank, it changes nothing.
  That it picks the most recent name is only tested.
- **Marking is fair.** The answer that's marked is the one that you submitted. A line is marked
  right exactly when it's true, and the score counts just those lines. That the verdict's page marks
  against the final seating, and not an earlier one, is only tested.
- **The replay is of the round that you played.** Every tick is recorded, and watching never changes
  the record. A guest's footprints are places where that guest really was.

### Where the proofs stop
The proofs don't show that each key calls for the right action, or that a screen draws the right
thing, such as a check's result in the title. Those are tested, as listed below. Nor do they rule
out a crash or an endless loop. Indexes and arithmetic that aren't proved are checked as the game
runs.

As a further guard, the build refuses code in the notebook, the keys or the screens before the
verdict that directly asks for the guests' true places or the seed, or makes a replay.

## What's only tested
- **The screens draw the right things.** Tests read whole games back from the screen, cell by cell.
  They compare the floor, the caption, the maps, the notes and the "Could be" column with the
  notebook, and the figures, the `◆`, the verdict and the replay with the truth. Of all that, it's
  only proved that a silhouette's `??` is never given a chair, or a tile where a guest could be.
  With 16 colors or more, tests also check that each guest has their own, and that no text is the
  color of its background.
- **The keys and the timer work, and give nothing away.** Two evenings that begin with the same
  seating are played with the same keys, and have to look the same until the beam tells them apart.
  Random keys in the last look have to change nothing, even if they're still waiting when the naming
  screen is due.
- **The notebook learns nothing unseen.** An onlooker keeps a notebook from the screen alone, and
  the game's has to be the same after every tick.
- **A check follows the rest of its rules.** Those say what counts as a doubt, how long it's
  remembered, which one is marked, when the check ends and what the beam does afterwards. Whole
  games with random keys are compared with a plain model of them. How the mark and the result are
  shown is read back from examples.
- **`0` follows the rest of its rules.** The same games and model cover which direction is nearest a
  place, its best guess, which keys replace its swing, and the way that the next sweep goes.
- **The notebook makes further deductions,** such as naming a silhouette by elimination, and the
  roll call places everyone. It reasons about one tile at a time, so you can sometimes work out more
  than it does.
- **The room and the beam have the right shapes,** which the proofs take as given. Tests also check
  how many seconds a step and a face take, and that careful play pays off and finds the thief.
- **The guests' plans make sense.** The search for a route ends, everyone begins in a chair, the
  thief gets up, and nobody sits on a lap partway through.
- **The answer's form and the replay's controls work.** Tests check that there's a line for each
  chair that's taken, how names are written and lines chosen, and which moment the replay shows.

## The code
To check a change, run `stet prove --thorough` and then `stet test --thorough --scripts`. NOTES.md
has the rules that must always hold, and the finer ones that this page leaves out.

| In src/ | What it has |
|-|-|
| room, guests, party | The floor, and what the guests really do on it |
| beam, look, notebook | What the player sees, and what follows from it |
| doubts, check | What `Tab` marks, and how a check goes |
| round, steering, answer, replay, app | A case from start to finish, with no screen |
| app_rules, app_secrecy | The rules that a tick and `0` keep, and the proofs that games stay alike |
| main, view, screen | The terminal, the keys and the layout |
| paint, floor_plan, side_page, answer_table | The colors and shapes that the screens share |
| briefing_page, dark_room, notebook_page, naming_page, replay_page | What each stage draws |
| The `.tests` file beside a module | That module's tests |
| play/ | Tests that play by the keys, with a file for each subject |
| players.tests, games.tests, scenes.tests | The tests' player, whole games and ways to read the screen, and ready-made scenes |

The scripts in test/ run the built program.
