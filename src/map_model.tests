// A slow model of the map, written from README.md and NOTES.md. It plays out every distance.
import ./model { Fighter, band_letters, beyond_reach }

// The last row's `farthest` is `beyond_reach`, and stands for every distance from there up.
pub data Strip { nearest: Int, farthest: Int, letters: Text }

// Returns the rows, nearest first.
pub fn strips(left: Fighter, right: Fighter) -> List<Strip> {
  var found = List<Strip>()
  for distance in 0..=beyond_reach {
    letters = band_letters(left, right, distance)
    if found.last() is some(last) and last.letters == letters {
      found[found.size - 1].farthest = distance
    } else {
      found.push(Strip { nearest: distance, farthest: distance, letters })
    }
  }

  found
}
