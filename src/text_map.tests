import ./builder
import ./model { Model }
import ./samples { after, eat, tell, village_of }

fn town() -> Village { village_of("ABCDE AGHC CJ DJK", pot: 'D', chewing_time: 3) }

test "the map shows streets, the word, full mouths and porridge" {
  drawing = draw(town(), after(town(), [eat('C'), tell('B'), tell('C')]))
  expect drawing.lines()[..4] == [
    `    A3 ------ B3 ---- *(C3) ---- POT       ~~~~       F3`,
    `    |                /     \`,
    `    |             /           \`,
    `    G3 ------ H3        I3       ~~~~      ~~~~       L3`,
  ]
}

test "the summary says who can listen, who chews and who is in danger" {
  expect summary(town(), after(town(), [eat('C')])) == """
    Old Agnes can tell: B G
    Chewing: C for 3 turns
    Buried this turn unless they eat: E J
    Free spoons: 1
    """
  expect summary(town(), after(town(), [eat('C'), tell('B'), tell('C')])) == """
    Cleo has the word, but can't speak.
    Chewing: C for 1 turn
    Free spoons: 1
    """
}

// A run of characters between spaces, and how far along its line its middle is.
data Token { text: Text, middle: Int }

fn tokens(line: Str) -> List<Token> {
  var found = List<Token>(), at = 0
  for text in line.split(' ') {
    if not text.is_empty() { found.push(Token { text, middle: at + (text.size - 1) / 2 }) }
    at += text.size + 1
  }

  found
}

// What a player reads from the map: each corner's text in reading order, and the streets.
data Reading { corners: List<Text>, streets: Set<(Int, Int)> }

fn read_map(map: Str) -> Reading {
  lines = map.lines().map(line => tokens(line))
  var corners = List<Token>(), streets = Set<(Int, Int)>()
  for y in 0..lines.size by 3 {
    for token in lines[y] {
      if token.text.bytes.all(byte => byte == '-') {
        streets.add((corners.size - 1, corners.size))
      } else {
        corners.push(token)
      }
    }
  }

  // Any other street is two strokes, one above the other, that lean the way it goes.
  for row in 0..3 {
    uppers = lines[3 * row + 1]
    lowers = lines[3 * row + 2]
    expect uppers.map(stroke => stroke.text) == lowers.map(stroke => stroke.text)
    for i, upper in uppers {
      from = nearest_column(corners, row, upper)
      to = nearest_column(corners, row + 1, lowers[i])
      expect upper.text == ["/", "|", `\`][to - from + 1]
      streets.add((6 * row + from, 6 * (row + 1) + to))
    }
  }

  Reading { corners: corners.map(token => token.text), streets }
}

fn nearest_column(corners: [Token], row: Int, stroke: Token) -> Int {
  corners[(6 * row)..(6 * row + 6)].find_min_by(corner => (corner.middle - stroke.middle).abs())
    else panic("a row has corners")
}

fn expect_map(game: Model, map: Str) {
  reading = read_map(map)
  expect reading.corners.size == 24
  for corner, text in reading.corners {
    expect text.contains("*") == (corner == game.word)
    expect text.contains("(") == game.is_full(corner)
    if corner == game.village.pot {
      expect text.trim_prefix("*") == "POT"
    } else if game.flooded.has(corner) {
      expect text.replace("*", "~") == "~~~~"
    } else {
      expect text.trim_chars(ascii_set("*()")) == game.roof(corner)
    }
  }

  // A street is left out once both of its ends are under porridge.
  shown =
    game.streets().filter(((from, to)) => not (game.flooded.has(from) and game.flooded.has(to)))
  expect reading.streets == Set.of(shown)
}

// Returns what follows a heading in the summary, or "" if it isn't there.
fn listed(text: Str, heading: Str) -> Text { (text.cut_text(heading).1 else "").cut('\n').0 }

fn expect_summary(game: Model, text: Str) {
  var waited = copy game, listeners = List<Text>(), chewing = List<Text>(), doomed = List<Text>()
  expect waited.make(:wait)
  allowed = game.allowed_moves()
  for corner in 0..corner_count {
    letter = Text(game.roof(corner)[..1])
    if allowed.has(:tell(corner)) {
      listeners.push(if corner == game.village.pot { "pot" } else { letter })
    }

    if waited.flooded.has(corner) and not game.flooded.has(corner) { doomed.push(letter) }
    if game.is_full(corner) {
      chewing.push("{letter} for {game.turns_to_chew(corner).with_noun("turn", "turns")}")
    }
  }

  expect listed(text, "can tell: ") == listeners.join(" ")
  expect text.contains("can't speak") == game.is_full(game.word)
  expect listed(text, "Chewing: ") == chewing.join(", ")
  expect listed(text, "unless they eat: ") == doomed.join(" ")
  expect listed(text, "Free spoons: ") == "{2 - chewing.size}"
}

test "a seeded village's map and summary read back as the game, after every move" {
  seed = each(0..30)
  seeded = builder.build(seed)
  for moves in [samples.winning_moves(seeded), samples.losing_moves(seeded, seed)] {
    for count in 0..=moves.size {
      game = model.after(seeded, moves[..count]) else panic("the moves are allowed")
      position = after(seeded, moves[..count])
      expect_map(game, draw(seeded, position))
      if not game.is_over() { expect_summary(game, summary(seeded, position)) }
    }
  }
}
