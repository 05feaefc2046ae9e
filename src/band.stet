// The outcome of every offset, and the openings among them.
import ./bout { Bout, Outcome, left_lands, nobody_lands_before, right_lands }

// A first hit interrupts if the other fighter is in their sequence, and otherwise it finds them in
// their stance. An opening is where the right fighter interrupts. Where several offsets have to be
// shown as one, the highest `priority` wins.
pub table Verdict   | priority: Int {
  opening           | 5
  trade             | 4
  left_interrupts   | 3
  right_hits_stance | 2
  left_hits_stance  | 1
  miss              | 0
}

// The offsets from `first` to `last`, including both.
pub data Stretch { first: Int, last: Int }

pub fn Stretch.width(self) -> Int { @last - @first + 1 }

// The fewest offsets that a player can time a reply to. An opening with fewer is tight, and any
// other is wide.
pub type Window = Int where 1 <= it <= 65_535

// The reply lands while the left sequence is playing, and hasn't been hit up to and on that frame.
pub spec fn is_opening(bout: Bout, offset: Int) -> Bool {
  any frame in 0..bout.left.length { right_is_first(bout, offset, frame) }
}

pub spec fn is_all_open(bout: Bout, first: Int, last: Int) -> Bool {
  first <= last and every offset in first..=last { is_opening(bout, offset) }
}

// A whole window of offsets is open, from `first` on.
pub spec fn fits_window(bout: Bout, first: Int, window: Window) -> Bool {
  every offset in first..first + window { is_opening(bout, offset) }
}

pub spec fn starts_wide_opening(bout: Bout, offset: Int, window: Window) -> Bool {
  fits_window(bout, offset, window) and not is_opening(bout, offset - 1)
}

pub spec fn has_only_tight_openings(bout: Bout, window: Window) -> Bool {
  (any offset: Int { is_opening(bout, offset) })
    and every offset: Int { not fits_window(bout, offset, window) }
}

spec fn left_is_first(bout: Bout, offset: Int, frame: Int) -> Bool {
  nobody_lands_before(bout, offset, frame)
    and left_lands(bout, offset, frame)
    and not right_lands(bout, offset, frame)
}

spec fn right_is_first(bout: Bout, offset: Int, frame: Int) -> Bool {
  nobody_lands_before(bout, offset, frame)
    and right_lands(bout, offset, frame)
    and not left_lands(bout, offset, frame)
}

pub spec fn is_verdict(bout: Bout, offset: Int, verdict: Verdict) -> Bool {
  match verdict {
    :opening => is_opening(bout, offset)
    :trade => any frame: Int {
      nobody_lands_before(bout, offset, frame)
        and left_lands(bout, offset, frame)
        and right_lands(bout, offset, frame)
    }
    :left_interrupts => any frame: Int {
      left_is_first(bout, offset, frame) and 0 <= frame - offset < bout.right.length
    }
    :right_hits_stance => any frame: Int {
      right_is_first(bout, offset, frame) and not 0 <= frame < bout.left.length
    }
    :left_hits_stance => any frame: Int {
      left_is_first(bout, offset, frame) and not 0 <= frame - offset < bout.right.length
    }
    :miss => every frame: Int {
      not left_lands(bout, offset, frame) and not right_lands(bout, offset, frame)
    }
  }
}

// An offset has only one verdict.
pub spec fn verdict_of(bout: Bout, offset: Int) -> Verdict {
  claim every verdict: Verdict {
    if is_verdict(bout, offset, verdict) { result == verdict }
  }

  claim (result is :opening) == is_opening(bout, offset)
  claim (result is :trade) == is_verdict(bout, offset, :trade)

  if is_verdict(bout, offset, :opening) { return :opening }
  if is_verdict(bout, offset, :trade) { return :trade }
  if is_verdict(bout, offset, :left_interrupts) { return :left_interrupts }
  if is_verdict(bout, offset, :right_hits_stance) { return :right_hits_stance }
  if is_verdict(bout, offset, :left_hits_stance) { :left_hits_stance } else { :miss }
}

pub spec fn mirror_of(verdict: Verdict) -> Verdict {
  match verdict {
    :opening => :left_interrupts
    :left_interrupts => :opening
    :right_hits_stance => :left_hits_stance
    :left_hits_stance => :right_hits_stance
    :trade | :miss => verdict
  }
}

// Whether frames can be counted from either fighter's start without overflow.
pub spec fn is_countable(bout: Bout) -> Bool {
  bout.left.length + bout.right.length < Int.max_value()
}

pub proof fn swapping_mirrors_the_verdict(bout: Bout, offset: Int) {
  require is_countable(bout), -bout.right.length <= offset <= bout.left.length
  claim verdict_of(bout.swapped(), -offset) == mirror_of(verdict_of(bout, offset))

  prove every verdict: Verdict {
    is_verdict(bout, offset, verdict) == is_verdict(bout.swapped(), -offset, mirror_of(verdict))
  } by {
    mirror_holds(bout.swapped(), -offset, mirror_of(verdict))
  }
}

proof fn mirror_holds(bout: Bout, offset: Int, verdict: Verdict) {
  require is_countable(bout), -bout.right.length <= offset <= bout.left.length
  claim if is_verdict(bout, offset, verdict) {
    is_verdict(bout.swapped(), -offset, mirror_of(verdict))
  }

  // Each hit after the swap is the other fighter's hit before it.
  prove every frame: Int {
    if left_lands(bout.swapped(), -offset, frame) {
      0 <= frame < bout.right.length and right_lands(bout, offset, frame + offset)
    }
  }

  prove every frame: Int {
    if right_lands(bout.swapped(), -offset, frame) {
      0 <= frame + offset < bout.left.length and left_lands(bout, offset, frame + offset)
    }
  }
}

fn judge(bout: Bout, offset: Int) -> Verdict {
  claim is_verdict(bout, offset, result)
  claim (result is :opening) == is_opening(bout, offset)

  Verdict.new(bout, offset, bout.outcome(offset))
}

pub fn Verdict.new(bout: Bout, offset: Int, outcome: Outcome) -> Verdict {
  match outcome {
    :miss => :miss
    :trade(_) => :trade
    :left_first(frame) if bout.right.is_playing(frame - offset) => :left_interrupts
    :left_first(_) => :left_hits_stance
    :right_first(frame) if bout.left.is_playing(frame) => :opening
    :right_first(_) => :right_hits_stance
  }
}

// It runs from the offset at which the reply ends as the left sequence starts, to the one at which
// the reply starts as the left sequence ends. Further out, only the wait between them grows.
pub type Band { pub readonly bout: Bout, verdicts: List<Verdict> }
  claim @verdicts.size == @bout.right.length + 1 + @bout.left.length
  claim every i, verdict in @verdicts { is_verdict(@bout, i - @bout.right.length, verdict) }
  claim every i, verdict in @verdicts {
    (verdict is :opening) == is_opening(@bout, i - @bout.right.length)
  }

pub fn Band.new(bout: Bout) -> Band {
  claim identical(result.bout, bout)

  count = bout.right.length + 1 + bout.left.length
  Band { bout, verdicts: List.filled_by(count, i => judge(bout, i - bout.right.length)) }
}

// Makes a band from verdicts that are already known.
pub fn Band.of(bout: Bout, take verdicts: List<Verdict>) -> Band {
  proved require verdicts.size == bout.right.length + 1 + bout.left.length
  proved require every i, verdict in verdicts { is_verdict(bout, i - bout.right.length, verdict) }
  claim identical(result.bout, bout)

  prove every i, verdict in verdicts { verdict == verdict_of(bout, i - bout.right.length) }
  Band { bout, verdicts }
}

pub fn Band.first(self) -> Int { -@bout.right.length }

pub fn Band.last(self) -> Int { @bout.left.length }

// Neither fighter can be interrupted, or trade, at an offset that the band leaves out.
pub proof fn nothing_is_interrupted_beyond_the_band(band: Band, offset: Int, verdict: Verdict) {
  require offset < band.first() or offset > band.last()
  require verdict is :opening | :trade | :left_interrupts

  claim not is_verdict(band.bout, offset, verdict)
}

pub fn Band.verdict(self, offset: Int) -> Verdict {
  require @first() <= offset <= @last()
  claim is_verdict(@bout, offset, result)

  @verdicts[offset - @first()]
}

// The order of README.md's table of letters. It's written apart from `priority`, which it checks.
spec fn place_in_order(verdict: Verdict) -> Int {
  match verdict {
    :opening => 1
    :trade => 2
    :left_interrupts => 3
    :right_hits_stance => 4
    :left_hits_stance => 5
    :miss => 6
  }
}

// Returns the one verdict to show for these offsets, or none if they're all outside the band.
pub fn Band.summary(self, first: Int, last: Int) -> Verdict? {
  claim (result == :opening) == any offset in first..=last { is_opening(@bout, offset) }
  claim if result is some(shown) {
    any offset in first..=last { is_verdict(@bout, offset, shown) }
  }

  // No offset has a verdict that should have been shown instead.
  claim every offset in first..=last {
    if @first() <= offset <= @last() {
      result is some(shown)
        and place_in_order(shown) <= place_in_order(@verdicts[offset - @first()])
    }
  }

  // Whatever the order, a hit is never passed off as a miss.
  claim if result == :miss {
    every offset in first..=last {
      if @first() <= offset <= @last() { is_verdict(@bout, offset, :miss) }
    }
  }

  var shown: Verdict? = none
  for offset in max(first, @first())..min(last, @last()) + 1 {
    verdict = @verdict(offset)
    if not (shown is some(best) and best.priority >= verdict.priority) { shown = verdict }
  }

  shown
}

// The stretches are in order and no two are neighbors, so no run of offsets is counted twice.
pub spec fn are_apart(stretches: [Stretch]) -> Bool {
  every i in 0..stretches.size, j in 0..i { stretches[j].last + 1 < stretches[i].first }
}

pub fn Band.openings(self) -> List<Stretch> {
  claim every offset: Int {
    result.any(stretch => stretch.first <= offset <= stretch.last) == is_opening(@bout, offset)
  }

  claim every stretch in result { stretch.first <= stretch.last }
  claim are_apart(result)

  @stretches(:opening)
}

pub fn Band.wide_openings(self, window: Window) -> List<Stretch> {
  // Each is a whole opening, and isn't tight.
  claim every stretch in result {
    is_all_open(@bout, stretch.first, stretch.last)
      and starts_wide_opening(@bout, stretch.first, window)
      and not is_opening(@bout, stretch.last + 1)
  }

  // No gap that a player could hit is left out.
  claim every offset: Int {
    if fits_window(@bout, offset, window) {
      result.any(stretch => stretch.first <= offset and offset + window - 1 <= stretch.last)
    }
  }

  claim every stretch in result { @first() <= stretch.first <= @last() }
  claim are_apart(result)
  claim if window == 1 { result == @openings() }

  openings = @openings()
  prove every opening in openings { is_all_open(@bout, opening.first, opening.last) }
  prove every opening in openings { not is_opening(@bout, opening.last + 1) }

  openings.filter(opening => opening.width() >= window)
}

pub fn Band.has_trade(self) -> Bool {
  claim result == any offset: Int { is_verdict(@bout, offset, :trade) }

  @verdicts.has(:trade)
}

spec fn holds(band: Band, offset: Int, verdict: Verdict) -> Bool {
  band.first() <= offset <= band.last() and band.verdicts[offset - band.first()] == verdict
}

// Returns the runs of offsets that have this verdict, in order.
pub fn Band.stretches(self, verdict: Verdict) -> List<Stretch> {
  claim every stretch in result { stretch.first <= stretch.last }
  claim are_apart(result)
  claim every offset: Int {
    result.any(stretch => stretch.first <= offset <= stretch.last) == holds(self, offset, verdict)
  }

  var found = List<Stretch>()
  for offset in @first()..@last() + 1 {
    invariant every stretch in found { stretch.first <= stretch.last < offset }
    invariant every done: Int {
      found.any(stretch => stretch.first <= done <= stretch.last)
        == (done < offset and holds(self, done, verdict))
    }

    if @verdict(offset) != verdict { continue }
    if not found.is_empty() and found[found.size - 1].last == offset - 1 {
      found[found.size - 1].last = offset
    } else {
      found.push(Stretch { first: offset, last: offset })
    }
  }

  found
}
