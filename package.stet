stet 55 sha384:26ddffcae810c9e652173bd82c143449b901fbec22662ef3d37be99e9c436ea6b13803723d2f2c6d0cbd96cded67af8a

// All that this program may access. If its code needs more, stet check says what to add.
limits src/main.stet
  may run nothing

  // The notebook and the screens before the verdict can't ask where the guests really are.
  only src/round may use src/party.Party.scene
  only src/app, src/replay, src/replay_page may use src/round.Round.truth

  // Nor can they call anything that's added to Round later, until it's listed here.
  only src/app, src/replay, src/replay_page may use src/round.stet except src/round.Round.heading, src/round.Round.battery, src/round.Round.time_left

  // A replay has the truth too, so they can't make one of the film so far, or ask one for it.
  only src/app may use src/replay.Replay.new
  only src/screen, src/replay_page may use src/replay.Replay.round, src/replay.Replay.ending, src/replay.Replay.footprints
