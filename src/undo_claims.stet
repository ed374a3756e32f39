// How an undo and a move reverse each other. Nothing calls these functions, which are only here for
// their claims.
part of app

// A move that's taken back leaves no trace but new workers, and perhaps a sync that's still due.
pub fn undo_reverses_play(before: App) -> ProofOnly<Bool> {
  require before.game.status() is :playing
  claim result

  var after = copy before
  after.play()
  after.undo()
  proof game.moves_decide_the_game(after.game, before.game)
  proof_only(
    identical(after, App { ..before, attempt: after.attempt, needs_sync: after.needs_sync })
  )
}

// Playing straight after an undo gives the very game that was there before it.
pub fn play_reverses_undo(before: App) -> ProofOnly<Bool> {
  require not before.game.played.is_empty()
  claim result

  var after = copy before
  after.undo()
  after.play()
  proof game.moves_decide_the_game(after.game, before.game)
  proof_only(identical(after.game, before.game))
}
