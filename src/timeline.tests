import ./bout { Bout }
import ./model { Fighter, Gap, bout_of, play_out, poke }

fn pokes() -> App {
  App.new(Bout { left: poke(60, repeats: 2), right: poke(60, is_exposed: false), distance: 50 })
}

fn rows(app: App, columns: Int) -> List<Text> {
  var canvas = Frame.new((columns, height))
  draw(edit canvas, app)
  canvas.text().lines().map(line => "{line.trim_end()}")
}

test "the rulers and the band line up" {
  var app = pokes()
  app.next_opening()
  expect rows(app, 40).join("\n") == """
                      ▼ frame 8: right lands
    |-10      |0        |10       |20
              [poke    [poke
    ··········░░░██░░░░░░░██░░░░············
                   ░░░██░░░░
                   [poke
     rrrrrrRRRTLLLLRRRRTLLLLRrrrr
                   ▲ offset +5
    """
}

test "zoomed out, a column shows any strike or opening that's in it" {
  chart = rows(pokes(), 11)
  expect chart[left_ruler_row] == "···██░█░···" and chart[band_row] == "rrRTRRRr"
  expect chart[left_names_row].is_empty()
}

test "zoomed in, the chart scrolls with the offset" {
  var app = pokes()
  app.zoom_in(40)
  app.zoom_in(40)
  app.slide(17)
  expect rows(app, 40).join("\n") == """
         frame 17: right lands ▼
          |10            |15            |20
    …p…[poke
    ░░░░░░░░░░░░██████░░░░░░░░░░░░··········
                      ░░░░░░░░░██████░░░░░░░
                      [poke
    R  T  L  L  L  L  R  r  r  r  r
                      ▲ offset +14
    """
}

test "a column is marked as an opening just when the model finds one in it" (
  left: Fighter,
  right: Fighter,
  gap: Gap,
) {
  app = App.new(bout_of(left, right, gap))
  openings = List.filled_by(50, i => i - 25).filter(offset => {
    play_out(left, right, gap, offset) is :right_first(frame) and 0 <= frame < left.length()
  })

  for columns in [2, 7, 20, 70] {
    axis = app.axis(columns)
    marks = rows(app, columns)[band_row]
    marked = Set.of(List.filled_by(marks.size, i => i).filter(column => marks[column] == 'R'))
    expect marked == Set.of(openings.map(offset => axis.column_of(offset)))
  }
}
