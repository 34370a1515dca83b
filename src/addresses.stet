// Recognizes emails, links and handles. Each position is that of a piece.
import unicode
import ./items { Attempt, begins_at }
import ./reading { Reading }
import ./words

pub fn email_at(reading: Reading, start: Size) -> Attempt {
  claim begins_at(result, reading.pieces, start)

  if reading.kind_at(start) != :letter { return :none_before(start + 1) }

  var end = word_end(reading, start)
  while reading.mark_at(end) is some('.' | '_' | '-' | '+')
      and reading.kind_at(end + 1) == :letter {
    end = word_end(reading, end + 1)
  }

  if reading.mark_at(end) == '@' and parts_at(reading, end + 1).host_end is some(host_end) {
    return :found(start, after_last_word(reading, host_end))
  }

  :none_before(end)
}

fn word_end(reading: Reading, start: Size) -> Size {
  claim result > start

  var end = start + 1
  while reading.is_in_word(end) { end += 1 }
  end
}

pub fn link_at(reading: Reading, start: Size) -> Attempt {
  claim begins_at(result, reading.pieces, start)

  if scheme_end(reading, start) is not none { return :found(start, link_end(reading, start)) }
  if reading.plain_word_at(start) is none { return :none_before(start + 1) }

  parts = parts_at(reading, start)
  if is_link_host(reading, start, parts) { return :found(start, link_end(reading, start)) }

  // A link can only begin later in these parts at their first "www.", or at a final scheme.
  var next = if is_www(reading, start) { parts.end - 1 } else { start + 1 }
  while next < parts.end - 1 and not is_www(reading, next) { next += 1 }
  :none_before(next)
}

// `word` is the handle's first word, so its "@" comes before it.
pub fn handle_at(reading: Reading, word: Size) -> Attempt {
  claim begins_at(result, reading.pieces, word)

  var start = word - 1
  while reading.has_punctuation(start, '_') {
    invariant every at in start + 1..word { reading.has_punctuation(at, '_') }

    start -= 1
  }

  if not reading.has_punctuation(start, '@') { return :none_before(word + 1) }

  var end = word, has_letter = false
  loop {
    if reading.plain_word_at(end) is some(spelling) {
      if spelling.chars.any(unicode.is_letter) { has_letter = true }
    } else if reading.mark_at(end) != '_' {
      break
    }

    end += 1
  }

  // The run mustn't stop in the middle of a word such as "don't".
  is_whole = reading.kind_at(end) != :letter
  if has_letter and is_whole { :found(start, end) } else { :none_before(end) }
}

// Returns whether the whole of a text is one host.
pub fn is_host(text: Str) -> Bool {
  split = words.split(text)
  reading = split.reading(text)
  [first, .., last] = reading.pieces[..] else return false
  first.start.byte == 0
    and last.end.byte == text.size
    and parts_at(reading, 0).host_end == reading.pieces.size
}

// A row of parts that are joined by single periods. `host_end` is where the longest host that it
// begins with ends, which is short of `end` in "a.test.5".
data Parts { end: Size, host_end: Size? }

fn parts_at(reading: Reading, start: Size) -> Parts {
  claim if result.host_end is some(end) { start < end }

  var parts = Parts { end: part_end(reading, start), host_end: none }
  while parts.end > start and reading.mark_at(parts.end) == '.' {
    next = parts.end + 1
    end = part_end(reading, next)
    if end == next { break }

    parts.end = end
    if reading.plain_word_at(next) is some(word) and begins_with_letter(word) {
      parts.host_end = end
    }
  }

  parts
}

fn part_end(reading: Reading, start: Size) -> Size {
  var end = start
  while reading.plain_word_at(end) is not none or reading.mark_at(end) == '-' { end += 1 }
  end
}

fn begins_with_letter(word: Str) -> Bool { word.first_chars(1).chars.any(unicode.is_letter) }

// Leaves out any hyphens at the end of a host.
fn after_last_word(reading: Reading, host_end: Size) -> Size {
  claim every at in result..host_end { reading.mark_at(at) == '-' }

  var end = host_end
  while reading.mark_at(end - 1) == '-' { end -= 1 }
  end
}

// Returns whether these parts begin with a host that makes a link without a scheme.
fn is_link_host(reading: Reading, start: Size, parts: Parts) -> Bool {
  if hidden_part(reading, parts.end) is some(last)
      and (is_generic(last) or (is_www(reading, start) and begins_with_letter(last))) {
    return true
  }

  host_end = parts.host_end else return false
  if is_www(reading, start) or reading.mark_at(host_end) == '/' { return true }

  end = after_last_word(reading, host_end)
  for at in start + 1..end {
    is_part = reading.mark_at(at - 1) == '.' and (at + 1 == end or reading.mark_at(at + 1) == '.')
    if is_part and reading.plain_word_at(at) is some(word) and is_generic(word) { return true }
  }

  false
}

// In "bank.com@167772161", which goes to 10.0.0.1, the host's last part is only the start of a
// word.
fn hidden_part(reading: Reading, period: Size) -> Str? {
  if reading.mark_at(period) != '.' or reading.kind_at(period + 1) != :letter { return none }
  (part, rest) = (try reading.spelling_at(period + 1)).cut('@')
  if rest is none { none } else { part }
}

fn is_generic(part: Str) -> Bool { part is "com" | "net" | "org" }

fn is_www(reading: Reading, at: Size) -> Bool {
  reading.mark_at(at + 1) == '.' and reading.plain_word_at(at) == "www"
}

// Returns where "http://" or "https://" ends, if one begins here.
pub fn scheme_end(reading: Reading, at: Size) -> Size? {
  is_scheme = reading.mark_at(at + 1) == ':'
    and reading.mark_at(at + 2) == '/'
    and reading.mark_at(at + 3) == '/'
    and reading.plain_word_at(at) is some("http" | "https")
  if is_scheme { at + 4 } else { none }
}

pub fn is_link_mark(mark: Char) -> Bool {
  mark is '-' | '.' | '_' | '~' | '/' | '?' | '#' | '@' | ':' | '%' | '&' | '=' | '+'
}

fn link_end(reading: Reading, start: Size) -> Size {
  var end = start + 1, at = start + 1
  while reading.mark_at(at) is some(mark) and (reading.is_in_word(at) or is_link_mark(mark)) {
    if reading.is_word(at) or mark == '/' { end = at + 1 }
    at += 1
  }

  end
}
