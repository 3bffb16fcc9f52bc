// Proves that what the player hasn't been shown makes no difference to the game. screen.stet goes
// on to prove that it makes none to the drawing. Nothing calls the functions that return a
// ProofOnly, since they're only here to be proved.
part of app

// Whether two games differ only in what the player hasn't been shown. Such games are "alike".
pub spec fn differ_only_in_secret(one: App, other: App) -> Bool {
  round.seem_alike(one.round, other.round) and identical(other, App {
    ..one,
    seed: other.seed,
    new_cases: other.new_cases,
    round: other.round,
    film: other.film,
  })
}

// Two games stay alike for as long as the beam shows the same, and the same chairs end up taken.
pub fn a_tick_keeps_games_alike(take one: App, take other: App) -> ProofOnly<Bool> {
  require one.stage is not :verdict(_, _)

  claim result

  spec were_alike = differ_only_in_secret(one, other)
  one.tick()
  other.tick()
  spec have_same_chairs = one.round.truth().taken_chairs() == other.round.truth().taken_chairs()
  spec show_the_same = identical(one.round.look, other.round.look)
    and (have_same_chairs or one.stage is not :naming(_))
  proof_only(if were_alike and show_the_same { differ_only_in_secret(one, other) })
}

// The keys for which the game, and not the player, picks where the beam goes.
pub type AimingKey = tab | zero

// Tab and 0 each do the same in two games that are alike.
pub fn tab_and_0_keep_games_alike(
  take one: App,
  take other: App,
  key: AimingKey,
) -> ProofOnly<Bool> {
  claim result

  spec were_alike = differ_only_in_secret(one, other)
  match key {
    :tab => {
      one.toggle_check()
      other.toggle_check()
    }
    :zero => {
      one.find_followed()
      other.find_followed()
    }
  }

  proof_only(if were_alike { differ_only_in_secret(one, other) })
}
