// For tests that write out many passages.
import ./span { Span }

pub fn span(start: Size, end: Size) -> Span { Span { start, end } }
