// All that a post's text has to do with how far apart two of its passages are.

// The positions of the words that begin a sentence, apart from the post's first.
pub type Breaks = List<Size> where it.is_sorted()

// The positions of the words that are in the same item as the word before them.
pub type Joins = List<Size> where every i in 1..it.size { it[i - 1] < it[i] }

pub data Layout { breaks: Breaks = [], joins: Joins = [] }

spec fn is_joined(joins: [Size], word: Int) -> Bool {
  any position in joins { position == word }
}

// Each word from `end` up to `start` counts, unless it's in the same item as an earlier one of
// them.
pub spec fn gap(joins: [Size], end: Int, start: Int) -> Int {
  decreases start - end

  if start <= end + 1 { return start - end }
  gap(joins, end, start - 1) + if is_joined(joins, start - 1) { 0 } else { 1 }
}

// Two passages never get closer as words are added between them. The searches rely on this.
pub proof fn gaps_only_grow(joins: [Size]) {
  claim every end: Int, start: Int, inner_end: Int, inner_start: Int {
    if end <= inner_end and inner_start <= start {
      gap(joins, inner_end, inner_start) <= gap(joins, end, start)
    }
  } by {
    gap_grows(joins, end, start, inner_end, inner_start)
  }
}

proof fn gap_grows(joins: [Size], end: Int, start: Int, inner_end: Int, inner_start: Int) {
  claim if end <= inner_end and inner_start <= start {
    gap(joins, inner_end, inner_start) <= gap(joins, end, start)
  }

  decreases start - end

  if start > end + 1 {
    gap_grows(joins, end, start - 1, inner_end, min(inner_start, start - 1))
  }
}

// Measures from the `end` of one passage to the `start` of a later one. An item is one word.
pub fn Layout.words_between(self, end: Size, start: Size) -> Int {
  claim result == gap(@joins, end, start)

  first = @joins.partition_point(position => position <= end)
  joined = @joins[first..].partition_point(position => position < start)
  proof gap_skips_joins(@joins, end, start, first, joined)
  start - end - joined
}

proof fn gap_skips_joins(joins: [Size], end: Int, start: Int, first: Int, joined: Int) {
  require every j in 0..joins.size {
    every i in 0..j { joins[i] < joins[j] }
  }

  require 0 <= first, 0 <= joined, first + joined <= joins.size
  require every i, position in joins { (i < first) == (position <= end) }
  require every i in first..joins.size { (i < first + joined) == (joins[i] < start) }
  claim gap(joins, end, start) == start - end - joined
  decreases start - end

  if start > end + 1 {
    gap_skips_joins(
      joins,
      end,
      start - 1,
      first,
      if is_joined(joins, start - 1) { joined - 1 } else { joined },
    )
  }
}
