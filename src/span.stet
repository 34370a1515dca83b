// A passage is a run of one or more words. Words are counted from 0, and `end` is the first word
// after the passage. Two passages are the same if they have the same words, however each was found.
pub data Span { start: Size, end: Size } where start < end

pub fn Span.contains(self, other: Span) -> Bool { @start <= other.start and other.end <= @end }
