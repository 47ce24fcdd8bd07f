import ../builder
import ../comic { page_of }
import ../model { Model }
import ../readback
import ../samples { Slope, lattice, typed }
import ../svg { Page }

test "the bubble stays in the scene and hides no street, whoever speaks and whatever runs past" {
  place = lattice([each(Slope.all), each(Slope.all)])
  for speaker in 0..24 {
    for words in ["Stop!", "Mmph!", "Blub!", "Stop?"] {
      for bubble in bubble_choices(place, speaker, is_sunk: words == "Blub!") {
        var pen = Pen.new(speaker, shake: 3)
        draw(edit pen, speaker, bubble, words)
        picture = svg.picture_of(pen.finish().text())
        readback.expect_bubble(picture, speaker, Model.new(place).streets())
        frame = svg.Area { low: xy(0, 0), size: stage.size }
        expect picture.shapes.all(shape => frame.has(shape.low) and frame.has(shape.high))
      }
    }
  }
}

// Returns what the bubble says in each panel, with the close-up last.
fn speech(sheet: Page) -> List<Text> {
  sheet.insets.map(inset => Text(readback.bubble(inset.picture).text))
}

test "someone who is cut off with their mouth full can't say the word" {
  (game, _) = typed(builder.build(13), [
    "eat L, tell H",
    "tell N",
    "tell O",
    "eat J L, tell I",
    "tell C",
    "tell J",
    "eat B J, wait",
  ])
  expect game.position().outcome == :cut_off
  expect speech(page_of(game, 13)).last_items(3) == ["Stop!", "Mmph!", "Mmph!"]
}
