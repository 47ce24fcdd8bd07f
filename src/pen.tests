import ./svg

fn scrawl(seed: Int) -> Text {
  var pen = Pen.new(seed, shake: 5)
  pen.oval(xy(50, 50), xy(40, 30), :red, 6)
  pen.finish().into_text()
}

test "a seed always shakes the hand the same way" {
  expect scrawl(1) == scrawl(1) and scrawl(1) != scrawl(2)
}

test "a steady hand goes through the points" {
  var pen = Pen.new(0, shake: 0)
  pen.zigzag([xy(0, 0), xy(10, 20)], :blue, 3)
  expect pen.finish().text()
    == "<path d='M0,0Q5,10 10,20' fill='none' stroke='#2f7fe0' stroke-width='3'/>"
}

test "only a closed curve comes back to its start" {
  points = [xy(0, 0), xy(100, 0), xy(0, 100)]
  expect smooth_path(points, is_closed: true).ends_with(" 0,0")
  expect smooth_path(points, is_closed: false).ends_with(" 0,100")
}

test "a placed drawing is moved, turned clockwise and scaled, and covers what's under it" {
  var bar = Pen.new(0, shake: 0), pen = Pen.new(0, shake: 0)
  bar.polygon(box(xy(0, -1), xy(10, 1)), :red, 1)
  pen.oval(xy(50, 50), xy(30, 30), :blue, 1)
  pen.place(bar.finish(), xy(50, 50), scale: 2, tilt: 90)
  picture = svg.picture_of(pen.finish().text())
  expect [xy(50, 69), xy(50, 71), xy(60, 50), xy(78, 78)].map(point => picture.fill_at(point))
    == [:red, :blue, :blue, :clear]
}
