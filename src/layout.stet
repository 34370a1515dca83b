// All that a post's text has to do with how far apart two of its passages are.

// The positions of the words that begin a sentence, apart from the post's first.
pub type Breaks = List<Size> where it.is_sorted()

// The positions of the words that are in the same item as the word before them.
pub type Joins = List<Size> where every i in 1..it.size { it[i - 1] < it[i] }

pub data Layout { breaks: Breaks = [], joins: Joins = [] }

// Each word from `end` up to `start` counts, unless an earlier one of them is in the same item.
pub spec fn gap(joins: [Size], end: Int, start: Int) -> Int {
  start - end - joins.count(position => end < position < start)
}

// Measures from the `end` of one passage to the `start` of a later one. An item is one word.
pub fn Layout.words_between(self, end: Size, start: Size) -> Int {
  claim result == gap(@joins, end, start)

  later = @joins[@joins.partition_point(position => position <= end)..]
  start - end - later.partition_point(position => position < start)
}
