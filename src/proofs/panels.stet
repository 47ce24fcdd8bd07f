// Lemmas about where a game's moves have to stop.
part of game

proof fn refusal_is_final(village: Village, start: Position, moves: [Move], count: Int) {
  require 0 <= count <= moves.size
  claim if played(village, start, moves[..count]) is none { played(village, start, moves) is none }

  if count < moves.size {
    refusal_is_final(village, start, moves[..moves.size - 1], count)
  }
}

proof fn only_the_last_panel_is_over(game: Game) {
  require game.position().is_lost()
  claim is_hopeless(game.village, game.panels[game.panels.size - 1].position)
  claim every n in 1..game.panels.size { game.panels[n - 1].position.outcome is :playing }

  last = game.panels[game.panels.size - 1].position
  prove every moves: List<Move> { not wins(game.village, last, moves) } by {
    nothing_follows_the_end(game.village, last, moves)
  }
}

proof fn nothing_follows_the_end(village: Village, end: Position, moves: [Move]) {
  claim if end.outcome is not :playing and moves.size > 0 { played(village, end, moves) is none }

  if moves.size > 0 {
    nothing_follows_the_end(village, end, moves[..moves.size - 1])
  }
}
