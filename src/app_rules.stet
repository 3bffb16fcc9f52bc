// The rules that App.tick and App.find_followed claim to keep. None of this runs in the game. It
// mustn't be merged with the code that it describes, or one slip would change both.
part of app

// Each new look comes in a stage that shows it, and the last one stays for ten ticks. The player is
// asked just when that's over, about the chairs that are taken then.
spec fn shows_the_last_look_before_asking(before: App, after: App) -> Bool {
  match before.stage {
    :dark if after.round.is_over() => after.stage is :last_look(10)
    :dark => after.stage is :dark
    :last_look(had) if had > 1 => after.stage is :last_look(has) and has == had - 1
    :last_look(_) =>
      after.stage is :naming(answer) and identical(answer, Answer(after.round.truth()))
    :briefing | :paused | :naming(_) | :verdict(_, _) => true
  }
}

// The guests move only in the dark, and each tick of that is filmed.
spec fn films_every_move(before: App, after: App) -> Bool {
  if before.stage is :dark {
    after.round.tick == before.round.tick + 1
      and identical(after.film, before.film + [Frozen.of(after.round)])
  } else {
    identical(after.round, before.round) and identical(after.film, before.film)
  }
}

// The notebook goes by the look alone, and takes no account of the mark.
spec fn notebook_goes_by_the_look(before: App, after: App) -> Bool {
  if before.stage is :dark {
    identical(
      after.round.notebook,
      round.written_up(before.round.notebook, after.round.tick, after.round.look),
    )
  }
}

// The beam and any check go by the player's keys, the look and the notebook, and by nothing else.
spec fn beam_goes_by_what_was_seen(before: App, after: App) -> Bool {
  if before.stage is :dark {
    identical(
      (after.round.heading(), after.steering, after.checker),
      steered(
        before.round.heading(),
        before.steering,
        before.checker,
        after.round.look,
        after.round.notebook,
        after.round.tick,
      ),
    )
  }
}

// What a tick does to the beam and a check, with no party to look at.
fn steered(
  from: Heading,
  take steering: Steering,
  take checker: Checker,
  look: Look,
  notebook: Notebook,
  now: Tick,
) -> (Heading, Steering, Checker) {
  heading = beam.turned(from, steering.next_turn(from).headings)
  checker.advance(edit steering, heading, look, notebook, now)
  (heading, steering, checker)
}

// Once the beam shows the marked guest, it keeps them lit and marked until the check names them, so
// long as nobody else comes within two tiles. The build checks `can_keep_up_with` of every tile.
spec fn keeps_a_marked_guest_lit(before: App, after: App) -> Bool {
  every guest: Guest {
    if before.stage is :dark
        and before.is_watching(guest)
        and beam.can_keep_up_with(before.round.truth().place(guest))
        and has_room(after.round.truth(), guest) {
      after.round.look.sights.has(after.round.truth().place(guest))
        and (after.is_watching(guest)
          or after.round.is_over()
          or (after.finding() is some(:guest(named, _)) and named == guest))
    }
  }
}

// Whether the guest is really on the marked tile, and that's lit.
spec fn App.is_watching(self, guest: Guest) -> Bool {
  @steering.mark() is some(mark)
    and @round.truth().place(guest) == mark
    and @round.look.sights.has(mark)
}

// No check is running, and the beam is swinging toward a place where the guest could be.
spec fn App.swings_toward_a_place_of(self, guest: Guest) -> Bool {
  @steering.mark() is none and any tile in @round.notebook.cloud(guest) {
    @steering.is_bound_for(@round.heading(), beam.nearest_heading(tile))
  }
}

// When the notebook knows which way the guest is, the beam is swinging to where they really are.
spec fn App.finds_if_the_way_is_known(self, guest: Guest) -> Bool {
  to = beam.nearest_heading(@round.truth().place(guest))
  if (every tile in @round.notebook.cloud(guest) { beam.nearest_heading(tile) == to }) {
    @steering.is_bound_for(@round.heading(), to)
  }
}
