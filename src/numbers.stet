// Recognizes amounts of money and phone numbers. Each position is that of a piece.
import unicode
import ./items { Attempt, begins_at }
import ./reading { Reading }

pub fn amount_at(reading: Reading, start: Size) -> Attempt {
  claim begins_at(result, reading.pieces, start)

  has_sign = is_currency_sign(reading, start)
  end = number_end(reading, if has_sign { start + 1 } else { start })
    else return :none_before(start + 1)
  if has_sign { return :found(start, end) }
  if is_currency_sign(reading, end) { return :found(start, end + 1) }

  is_named = reading.kind_at(end) == :space
    and reading.plain_word_at(end + 1) is some("dollars" | "euros" | "usd" | "eur" | "btc")
  if is_named { :found(start, end + 2) } else { :none_before(end) }
}

fn is_currency_sign(reading: Reading, at: Size) -> Bool {
  reading.kind_at(at) == :sign and unicode.category(reading.pieces[at].base).label == "Sc"
}

// Returns where a number such as "1,000.50" or "2.5k" ends, if one begins here.
fn number_end(reading: Reading, start: Size) -> Size? {
  var end: Size? = none, at = start
  while reading.plain_word_at(at) is some(word) {
    if not is_digits(word) {
      // A final k has to touch a digit, in its own piece or in the one before.
      digits = word.strip_suffix("k") else break
      if is_digits(digits) or (digits.is_empty() and end == at) { end = at + 1 }
      break
    }

    end = at + 1
    at += if reading.mark_at(at + 1) is some(',' | '.') { 2 } else { 1 }
  }

  end
}

fn is_digits(word: Str) -> Bool { not word.is_empty() and word.chars.all(unicode.is_digit) }

const min_phone_digits = 10
const max_phone_digits = 15

// One group of a phone number's digits. It ends after its parenthesis, if it has one.
data Group { digits: Size, is_enclosed: Bool, end: Size }

fn group_at(reading: Reading, start: Int) -> Group? {
  is_enclosed = reading.has_punctuation(start, '(')
  word = try reading.plain_word_at(if is_enclosed { start + 1 } else { start })
  if not is_digits(word) or (is_enclosed and reading.mark_at(start + 2) != ')') { return none }
  Group { digits: word.char_count(), is_enclosed, end: start + if is_enclosed { 3 } else { 1 } }
}

// `word` is the phone's first word, so a parenthesis may come before it.
pub fn phone_at(reading: Reading, word: Size) -> Attempt {
  claim begins_at(result, reading.pieces, word)

  start = if group_at(reading, word - 1)?.is_enclosed == true { word - 1 } else { word }
  var at = if reading.mark_at(start) == '+' { start + 1 } else { start }
  var end = at, digits = 0, has_parentheses = false

  // Two words of digits never touch, so only parentheses can stand in for a separator.
  while group_at(reading, at) is some(group) and not (group.is_enclosed and has_parentheses) {
    invariant at >= start and (digits == 0 or (word < end and word < reading.pieces.size))

    digits += group.digits
    if group.is_enclosed { has_parentheses = true }
    end = group.end
    is_separated = reading.kind_at(end) == :space or reading.mark_at(end) is some('-' | '.')
    at = if is_separated { end + 1 } else { end }
  }

  if digits < min_phone_digits { return :none_before(word + 1) }
  if digits > max_phone_digits { :none_before(end) } else { :found(start, end) }
}
