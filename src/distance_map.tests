import random
import ./map_model { Strip, strips }
import ./model { Fighter, Gap, beyond_reach, bout_of, brawler }
import ./moves_file
import ./palette { verdict_mark }

fn letters(band: Band) -> Text {
  var marks = ""
  for offset in band.first()..=band.last() { marks.add(verdict_mark(band.verdict(offset))) }
  marks
}

fn compare_with_model(left: Fighter, right: Fighter, gap: Int) {
  map = DistanceMap.new(bout_of(left, right, gap))
  expected = strips(left, right)
  expect map.rows.size == expected.size
  for row, Strip { nearest, farthest, letters: band } in expected {
    span = Span { nearest, farthest: if farthest == beyond_reach { endless } else { farthest } }
    expect map.rows[row].distances == span and letters(map.band(row)) == band
    expect map.row_at(span.nearest) == row and map.row_at(span.farthest) == row
  }
}

test "the rows are those that the model plays out" (left: Fighter, right: Fighter, gap: Gap) {
  compare_with_model(left, right, gap)
}

test "the rows are the model's at close quarters" {
  var rng = random.new(each(0..20))
  compare_with_model(brawler(edit rng), brawler(edit rng), 0)
}

test "every pair in the sample has the chart's band at every distance" {
  sequences = moves_file.parse(moves_file.sample).sequences
  bout = Bout { left: sequences[each(0..6)], right: sequences[each(0..6)], distance: 150 }
  map = DistanceMap.new(bout)
  for distance in 0..400 {
    expect letters(map.band(map.row_at(distance))) == letters(Band.new(bout.at(distance)))
  }
}

test "a swap keeps the rows' distances, and mirrors each band" (left: Fighter, right: Fighter) {
  map = DistanceMap.new(bout_of(left, right, 0))
  swapped = DistanceMap.new(map.bout.swapped())
  expect swapped.rows.map(row => row.distances) == map.rows.map(row => row.distances)
  for row in 0..map.rows.size {
    mirrored = letters(map.band(row)).char_list().reversed().map(letter => match letter {
      'L' => 'R'
      'R' => 'L'
      'l' => 'r'
      'r' => 'l'
      else => letter
    })

    expect letters(swapped.band(row)).char_list() == mirrored
  }
}
