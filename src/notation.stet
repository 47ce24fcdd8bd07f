// Moves as a player types them, as in "eat B H, tell C". A line has at most one turn.
import printf
import ./rules { Move }
import ./turns
import ./village { Corner, Village, initial }

pub type Mistake = not_a_move | nobody_called(Text) | nobody_named | turn_has_ended

pub fn Mistake.explanation(self) -> Text {
  match self {
    :not_a_move => "That isn't a move. Type help to see the moves."
    :nobody_called(name) => "Nobody here is called {printf.replace_control_chars(name)}."
    :nobody_named => "Say who, as in \"eat B\" or \"tell C\"."
    :turn_has_ended => "Telling or waiting ends the turn, so it has to come last on its line."
  }
}

pub fn parse(village: Village, line: Str) -> List<Move> {
  plain = line.lower_ascii().replace(",", " ")
  words = plain.words().list()
  var moves = List<Move>(), at = 0
  while at < words.size {
    if moves.any(move => move.ends_turn()) { fail Mistake.turn_has_ended }
    verb = words[at]
    if not is_verb(verb) { fail Mistake.not_a_move }
    at += 1

    var names = List<Str>()
    while at < words.size and not is_verb(words[at]) {
      names.push(words[at])
      at += 1
    }

    moves += parse_clause(village, verb, names)
  }

  moves
}

fn is_verb(word: Str) -> Bool { word is "eat" | "tell" | "wait" }

fn parse_clause(village: Village, verb: Str, names: [Str]) -> List<Move> {
  if verb == "wait" and not names.is_empty() { fail Mistake.turn_has_ended }
  corners = find_all(village, names)
  match (verb, corners) {
    ("wait", []) => [:wait]
    (_, []) => fail Mistake.nobody_named
    ("eat", _) => corners.map(corner => Move.eat(corner))
    ("tell", [listener]) => [:tell(listener)]
    else => fail Mistake.turn_has_ended
  }
}

// A name may take two words, as "the pot" and "old agnes" do.
fn find_all(village: Village, words: [Str]) -> List<Corner> {
  var corners = List<Corner>(), at = 0
  while at < words.size {
    if at + 1 < words.size
        and village.corner_called("{words[at]} {words[at + 1]}") is some(corner) {
      corners.push(corner)
      at += 2
    } else {
      corners.push(village.corner_called(words[at]) else fail Mistake.nobody_called(words[at]))
      at += 1
    }
  }

  corners
}

pub fn format(village: Village, moves: [Move]) -> Text {
  clauses = moves.map(move => match move {
    :eat(eater) => "eat {label(village, eater)}"
    :tell(listener) => "tell {label(village, listener)}"
    :wait => "wait"
  })

  clauses.join(", ")
}

pub fn label(village: Village, corner: Corner) -> Str {
  if corner == village.pot { "pot" } else { initial(corner) }
}

// Returns a plan's lines, with one for each turn.
pub fn format_turns(village: Village, plan: [Move]) -> List<Text> {
  turns.split(plan).map(turn => format(village, turn))
}
