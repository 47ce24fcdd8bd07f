import ./builder
import ./model { Model }
import ./samples { SmallSeed, eat, game_of, lane, tell }

fn answer(edit game: Game, line: Str) -> Text {
  :say(text) = respond(edit game, line) else panic("the line should be accepted")
  text
}

test "a turn is told, and then the village is shown" {
  var game = Game.new(lane())
  expect answer(edit game, "eat c, tell b")
    == "Turn 1: Cleo tucks in. Old Agnes tells Bram.\n{answer(edit game, "map")}"
  expect game == game_of(lane(), [eat('C'), tell('B')])
}

test "a refused line says why, and changes nothing" {
  (line, reason) = each(
    ("tell pot", "Not with your mouth full, Cleo!"),
    ("eat pot", "The pot only cooks."),
    ("eat b", "The porridge isn't at Bram's door yet."),
    ("eat zed", "Nobody here is called zed."),
    ("sing", "That isn't a move. Type help to see the moves."),
  )
  before = game_of(lane(), [eat('C'), tell('B'), :wait, eat('C'), tell('C')])
  var game = copy before
  expect respond(edit game, line) == :refuse(reason) and game == before
}

test "typing each hint wins the game" {
  var game = Game.new(builder.build(each(1..=5))), last = ""
  while not game.is_over() {
    last = answer(edit game, answer(edit game, "hint").trim_prefix("Try: "))
  }

  expect game.is_won() and last.contains("You win!\nYou saved ")
}

test "the greeting lists best after hint, and gives the par" {
  (seed, par) = each((1, 14), (2, 5), (3, 14), (18, 1))
  text = greeting(Game.new(builder.build(seed)))
  expect text.contains("moves\n  best     ask how many can still be saved, and how\n  solve    ")
  expect text.contains(" knows the word.\nPar is {par} of 23 villagers saved.\n\n ")
}

test "best changes nothing, and lets the orders that were given stand" {
  (moves, advice) = each<(List<Move>, Str)>(
    ([], "You can save 14. Try: eat L, eat Q, tell B"),
    ([eat('L')], "You can save 14. Try: eat Q, tell B"),
    ([eat('Q'), eat('X')], "You can save 11. Try: tell B"),
    ([eat('L'), eat('Q'), tell('B'), tell('C')], "You can save 14. Try: eat Q, eat V, tell D"),
    ([eat('L'), eat('Q'), tell('B'), tell('C'), eat('L')], "You can save 8. Try: eat Q, tell D"),
  )
  before = game_of(builder.build(3), moves)
  var game = copy before
  expect answer(edit game, "best") == advice and game == before
}

test "best answers as hint does when nothing can save the village" {
  moves =
    each<List<Move>>([eat('L'), eat('X')], [eat('L'), eat('Q'), tell('B'), tell('C'), tell('D')])
  var game = game_of(builder.build(3), moves)
  reply = answer(edit game, "best")
  expect reply.starts_with("Nothing can save the village now.")
    and reply == answer(edit game, "hint")
}

test "following best turn by turn saves the number that it promised" {
  seed = each(0..16)
  place = builder.build(seed)
  var moves = samples.winning_moves(place)
  moves.truncate(seed % 8)
  var game = game_of(place, moves), promises = List<Text>()
  while not game.is_over() {
    reply = answer(edit game, "best")
    (promise, some(line)) = reply.cut_text(" Try: ") else panic("the game can be won")
    promises.push(promise)
    moves += notation.parse(place, line)
    _ = answer(edit game, line)
  }

  end = model.after(place, moves) else panic("the advice is allowed")
  expect end.is_won() and promises.all(promise => promise == "You can save {end.unburied().size}.")
}

test "the solver finishes a turn that the player began" {
  var game = game_of(lane(), [eat('C')])
  expect answer(edit game, "hint") == "Try: tell B"
  expect answer(edit game, "solve").ends_with("You win!\nYou saved 23. That's par!")
  expect game == game_of(lane(), [eat('C'), tell('B'), tell('C'), tell('D')])
}

test "a loss names the last panel with a rescue" {
  var game = game_of(lane(), [eat('C'), tell('B'), tell('C')])
  expect answer(edit game, "wait").ends_with("""
    The porridge swallows Cleo, word and all. You lose.
    Rescue was last possible in panel 2. Turn 3 could have been: tell pot
    Type undo to take back a turn, or quit.
    """)
}

test "the solver says when it's too late, until the mistake is undone" {
  var game = Game.new(builder.build(3))
  _ = answer(edit game, "eat L, wait")
  expect answer(edit game, each("hint", "solve"))
    == "Nothing can save the village now. Rescue was last possible in panel 0. Turn 1 could have been: eat L, eat Q, tell B"
  _ = answer(edit game, "undo")
  expect answer(edit game, "hint") == "Try: eat L, eat Q, tell B"
  expect answer(edit game, "undo") == "There's nothing to take back."
  expect respond(edit game, " QUIT ") == :quit
}

// What a player may do next. A `u8` picks one of the moves that are allowed.
type Action =
  | follow_hint
  | allowed(u8)
  | allowed_then(u8, Move)
  | any_move(Move)
  | undo
  | idle(Idle)

type Idle = map | help | hint | best | gibberish
type Actions = List<Action> where it.size <= 30

// Returns the moves of the line that an action types, which has at most one turn.
fn moves_for(action: Action, edit game: Game, plain: Model) -> List<Move> {
  choices = plain.allowed_moves()
  match action {
    :follow_hint => match answer(edit game, "hint").strip_prefix("Try: ") {
      some(line) => notation.parse(game.village, line)
      none => []
    }
    :allowed(pick) => [choices[pick % choices.size]]
    :allowed_then(pick, second) => match choices[pick % choices.size] {
      :eat(eater) => [:eat(eater), second]
      else => [second]
    }
    :any_move(move) => [move]
    :undo | :idle(_) => []
  }
}

// Replays the moves that stand on the model, and expects a panel for each of their turns.
fn expect_panels(game: Game, history: [Move]) {
  var plain = Model.new(game.village), number = 0, start = 0
  plain.expect_same(game.panels[0].position)
  for at, move in history {
    expect plain.make(move)
    if move is :eat(_) { continue }
    number += 1
    expect game.panels[number].moves == history[start..=at]
    plain.expect_same(game.panels[number].position)
    start = at + 1
  }

  expect game.panels.size == number + 1
  plain.expect_same(game.position())
}

test "any mix of moves, refused lines and undo leaves the model's panels" (
  seed: SmallSeed,
  actions: Actions,
) {
  place = builder.build(seed)
  var game = Game.new(place), history = List<Move>()
  for action in actions {
    plain = model.after(place, history) else panic("the history has only allowed moves")

    // No move follows the end of a game. Undoing it here lets the other actions be tried.
    if action is :undo or game.is_over() {
      expect (answer(edit game, "undo") == "There's nothing to take back.") == history.is_empty()
      model.undo(edit history)
    } else if action is :idle(:gibberish) {
      expect respond(edit game, "gibberish") is :refuse(_)
    } else if action is :idle(idle) {
      _ = answer(edit game, idle.name)
    } else {
      moves = moves_for(action, edit game, plain)
      reply = respond(edit game, notation.format(place, moves))
      is_allowed = model.after(place, history + moves) is not none
      if is_allowed {
        expect reply is :say(text) and text.contains(text_map.draw(place, game.position()))
        history += moves
      } else {
        expect reply is :refuse(reason) and reason.lines().size == 1
      }
    }

    expect_panels(game, history)
  }
}

test "a line that's refused at its end takes back the orders at its start" {
  (line, reason) = each(
    ("eat l q v, tell d", "Both spoons are in use."),
    ("eat l x", "Xaver is under the porridge."),
    ("eat l, tell k", "No street leads from Cleo to Klara."),
    ("eat l, tell", `Say who, as in "eat B" or "tell C".`),
    ("eat l, wait, eat q", "Telling or waiting ends the turn, so it has to come last on its line."),
  )
  before = game_of(builder.build(3), [eat('L'), eat('Q'), tell('B'), tell('C')])
  var game = copy before
  expect respond(edit game, line) == :refuse(reason) and game == before
}

test "the pot can be told as the pot" {
  var game = game_of(lane(), [eat('C'), tell('B'), tell('C')])
  expect answer(edit game, "tell the pot").lines().last_items(2)
    == ["The pot stops. Nobody wants supper. You win!", "You saved 23. That's par!"]
}
