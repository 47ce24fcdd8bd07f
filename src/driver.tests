import ./builder
import ./samples { eat, game_of, lane, tell }

fn answer(edit game: Game, line: Str) -> Text {
  :say(text) = respond(edit game, line) else panic("the driver quit")
  text
}

test "a turn is told, and then the village is shown" {
  var game = Game.new(lane())
  expect answer(edit game, "eat c, tell b")
    == "Turn 1: Cleo tucks in. Old Agnes tells Bram.\n{answer(edit game, "map")}"
  expect game == game_of(lane(), [eat('C'), tell('B')])
}

test "a refused line says why, and changes nothing" {
  (line, reason) = each(
    ("tell pot", "Not with your mouth full, Cleo!"),
    ("eat pot", "The pot only cooks."),
    ("eat b", "The porridge isn't at Bram's door yet."),
    ("eat zed", "Nobody here is called zed."),
    ("sing", "That isn't a move. Type help to see the moves."),
  )
  before = game_of(lane(), [eat('C'), tell('B'), :wait, eat('C'), tell('C')])
  var game = copy before
  expect answer(edit game, line) == reason and game == before
}

test "typing each hint wins the game" {
  var game = Game.new(builder.build(each(1..=5))), last = ""
  while not game.is_over() {
    last = answer(edit game, answer(edit game, "hint").trim_prefix("Try: "))
  }

  expect last.ends_with("You win!")
}

test "the solver finishes a turn that the player began" {
  var game = game_of(lane(), [eat('C')])
  expect answer(edit game, "hint") == "Try: tell B"
  expect answer(edit game, "solve").ends_with("You win!")
  expect game == game_of(lane(), [eat('C'), tell('B'), tell('C'), tell('D')])
}

test "a loss names the last panel with a rescue" {
  var game = game_of(lane(), [eat('C'), tell('B'), tell('C')])
  expect answer(edit game, "wait").ends_with("""
    The porridge swallows Cleo, word and all. You lose.
    Rescue was last possible in panel 2. Turn 3 could have been: tell pot
    """)
}

test "the solver says when it's too late, until the mistake is undone" {
  var game = Game.new(builder.build(3))
  _ = answer(edit game, "eat L, wait")
  expect answer(edit game, each("hint", "solve"))
    == "Nothing can save the village now. Rescue was last possible in panel 0. Turn 1 could have been: eat L, eat Q, tell B"
  _ = answer(edit game, "undo")
  expect answer(edit game, "hint") == "Try: eat L, eat Q, tell B"
  expect answer(edit game, "undo") == "There's nothing to take back."
  expect respond(edit game, " QUIT ") == :quit
}
