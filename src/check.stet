// How a check begins, stays with a figure and ends. This goes by the look and the notebook, and is
// never given the true scene.
import ./beam { Heading }
import ./doubts { Doubts, is_doubt }
import ./guests { Guest, Scene, has_room }
import ./look { Hands, Look, is_true_look }
import ./notebook { Notebook, allows }
import ./room { Tile }
import ./round { Tick, last_tick, tick_time }
import ./steering { Steering }

// How far the mark can move at once, counting across plus down.
const reach = 2

const report_time = 2s

pub type Finding = guest(Guest, Hands) | lost | nothing_to_check
type Progress = marking(Tile) | ended(Finding)

// How a check came out, and when.
data Report { finding: Finding, tick: Tick }

// The mark itself is kept by the steering.
pub type Checker { doubts: Doubts = Doubts(), report: Report? = none }

pub fn Checker.new() -> Checker { Checker {} }

// Ends the check that's running, or else begins one on the latest doubt.
pub fn Checker.toggle(edit self, edit steering: Steering, followed: Guest?, now: Tick) {
  @report = none
  if steering.mark() is not none {
    steering.end_check()
  } else if @doubts.latest(followed) is some(tile) {
    steering.check(tile)
  } else {
    @report = Report { finding: :nothing_to_check, tick: now }
  }
}

// Call this at each tick, once the notebook has recorded the look.
pub fn Checker.advance(
  edit self,
  edit steering: Steering,
  heading: Heading,
  look: Look,
  notebook: Notebook,
  now: Tick,
) {
  // The mark stays with a guest who has room, until the check names them.
  claim every scene: Scene {
    every guest: Guest {
      if now < last_tick
          and (old steering).mark() is some(mark)
          and is_easy_to_follow(guest, scene, mark, look, notebook) {
        steering.mark() == scene.place(guest)
          or (@finding(now) is some(:guest(named, _)) and named == guest)
      }
    }
  }

  @doubts.record(look, notebook, now)
  mark = steering.mark() else return
  if now == last_tick { return steering.end_check() }
  match follow(mark, heading, look, notebook) {
    :marking(tile) => steering.check(tile)
    :ended(finding) => {
      steering.end_check()
      @report = Report { finding, tick: now }
    }
  }
}

// How the last check came out, for as long as that's shown.
pub fn Checker.finding(self, now: Tick) -> Finding? {
  report = try @report
  if tick_time * (now - report.tick) < report_time { report.finding } else { none }
}

// Whether the guest has room and is a step from the mark at most, and the beam shows both.
spec fn is_easy_to_follow(
  guest: Guest,
  scene: Scene,
  mark: Tile,
  look: Look,
  notebook: Notebook,
) -> Bool {
  allows(notebook, scene)
    and is_true_look(look, scene)
    and has_room(scene, guest)
    and look.sights.has(mark)
    and look.sights.has(scene.place(guest))
    and scene.place(guest).distance_to(mark) <= 1
}

fn follow(mark: Tile, heading: Heading, look: Look, notebook: Notebook) -> Progress {
  // A guest who's named is really in the beam, near the mark, with the hands that are reported.
  claim every scene: Scene {
    if result is :ended(:guest(guest, hands))
        and allows(notebook, scene)
        and is_true_look(look, scene) {
      look.sights.has(scene.place(guest))
        and scene.place(guest).distance_to(mark) <= 2
        and (hands == :hidden or (hands == :brooch) == (guest == scene.thief))
    }
  }

  claim every scene: Scene {
    every guest: Guest {
      if is_easy_to_follow(guest, scene, mark, look, notebook) {
        result == :marking(scene.place(guest))
          or (result is :ended(:guest(named, _)) and named == guest)
      }
    }
  }

  if not look.sights.has(mark) { return :marking(mark) }
  figure = nearest_figure(mark, look) else {
    return if heading == beam.nearest_heading(mark) { :ended(:lost) } else { :marking(mark) }
  }

  sight = look.sights[figure]
  if is_doubt(figure, sight, notebook) { return :marking(figure) }
  if sight is :face(guest, hands) { return :ended(:guest(guest, hands)) }
  [guest] = notebook.candidates(figure) else panic("a figure that's no doubt can be just one guest")
  :ended(:guest(guest, :hidden))
}

// This is the mark itself unless that's empty. Ties go to the topmost, and then the leftmost.
fn nearest_figure(mark: Tile, look: Look) -> Tile? {
  near = look.sights.keys().filter(tile => {
    look.sights[tile] != :nobody and tile.distance_to(mark) <= reach
  })

  near.min_by(tile => (tile.distance_to(mark), tile.y, tile.x))
}
