import random
import ./bout { Bout }
import ./map_model { distances_line, strips, widest_line }
import ./model { Fighter, bout_of, brawler }
import ./moves_file

fn compare_with_model(left: Fighter, right: Fighter) {
  map = DistanceMap.new(bout_of(left, right, 0))
  expected = strips(left, right)
  expect open_distances(map) == distances_line(expected)
  expect widest_opening(map) == widest_line(expected, right)
}

test "the map's findings are the model's" (left: Fighter, right: Fighter) {
  compare_with_model(left, right)
}

test "the map's findings are the model's at close quarters, where openings tie" {
  var rng = random.new(each(0..40))
  compare_with_model(brawler(edit rng), brawler(edit rng))
}

test "sealed-staff is safe from front-kick between two open ranges" {
  sequences = moves_file.parse(moves_file.sample).sequences
  map = DistanceMap.new(Bout { left: sequences[2], right: sequences[3], distance: 160 })
  expect open_distances(map)
    == "Open at 46 to 154, 175 to 209. Only trades at 155 to 174, 210 to 214."
  expect widest_opening(map) == "Widest opening: 8 frames, -10 to -3, at distance 46."
}
