// All that a post's text has to do with how far apart two of its passages are.

// The positions of the words that begin a sentence, apart from the post's first.
pub type Breaks = List<Size> where it.is_sorted()

// The positions of the words that are in the same item as the word before them.
pub type Continuations = List<Size> where every i in 1..it.size { it[i - 1] < it[i] }

pub data Layout { breaks: Breaks = [], continuations: Continuations = [] }

spec fn is_continuation(continuations: [Size], word: Int) -> Bool {
  any position in continuations { position == word }
}

// Each word from `end` up to `start` counts, unless it's in the same item as an earlier one of
// them.
pub spec fn gap(continuations: [Size], end: Int, start: Int) -> Int {
  decreases start - end

  if start <= end + 1 { return start - end }
  gap(continuations, end, start - 1) + if is_continuation(continuations, start - 1) { 0 } else { 1 }
}

// Two passages never get closer as words are added between them. The searches rely on this.
pub proof fn gaps_only_grow(continuations: [Size]) {
  claim every end: Int, start: Int, inner_end: Int, inner_start: Int {
    if end <= inner_end and inner_start <= start {
      gap(continuations, inner_end, inner_start) <= gap(continuations, end, start)
    }
  } by {
    gap_grows(continuations, end, start, inner_end, inner_start)
  }
}

proof fn gap_grows(continuations: [Size], end: Int, start: Int, inner_end: Int, inner_start: Int) {
  claim if end <= inner_end and inner_start <= start {
    gap(continuations, inner_end, inner_start) <= gap(continuations, end, start)
  }

  decreases start - end

  if start > end + 1 {
    gap_grows(continuations, end, start - 1, inner_end, min(inner_start, start - 1))
  }
}

// Measures from the `end` of one passage to the `start` of a later one. An item is one word.
pub fn Layout.words_between(self, end: Size, start: Size) -> Int {
  claim result == gap(@continuations, end, start)

  first = @continuations.partition_point(position => position <= end)
  skipped = @continuations[first..].partition_point(position => position < start)
  proof gap_skips_continuations(@continuations, end, start, first, skipped)
  start - end - skipped
}

proof fn gap_skips_continuations(
  continuations: [Size],
  end: Int,
  start: Int,
  first: Int,
  skipped: Int,
) {
  require every j in 0..continuations.size {
    every i in 0..j { continuations[i] < continuations[j] }
  }

  require 0 <= first, 0 <= skipped, first + skipped <= continuations.size
  require every i, position in continuations { (i < first) == (position <= end) }
  require every i in first..continuations.size {
    (i < first + skipped) == (continuations[i] < start)
  }

  claim gap(continuations, end, start) == start - end - skipped
  decreases start - end

  if start > end + 1 {
    gap_skips_continuations(
      continuations,
      end,
      start - 1,
      first,
      if is_continuation(continuations, start - 1) { skipped - 1 } else { skipped },
    )
  }
}
