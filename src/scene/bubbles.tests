import ../model { Model }
import ../readback
import ../samples { Slope, lattice }
import ../svg

test "the bubble stays in the scene and hides no street, whoever speaks and whatever runs past" {
  place = lattice([each(Slope.all), each(Slope.all)])
  for speaker in 0..24 {
    for words in ["Stop!", "Mmph!", "Blub!", "Stop?"] {
      for bubble in bubble_choices(place, speaker, is_sunk: words == "Blub!") {
        var pen = Pen.new(speaker, shake: 3)
        draw(edit pen, speaker, bubble, words)
        picture = svg.picture_of(pen.finish().text())
        readback.expect_bubble(picture, speaker, Model.new(place).streets())
        frame = svg.Area { low: xy(0, 0), size: stage.size }
        expect picture.shapes.all(shape => frame.has(shape.low) and frame.has(shape.high))
      }
    }
  }
}
