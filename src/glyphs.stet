// Splits text into glyphs, the characters that a reader sees, and sorts them into kinds.
import unicode
import ./property { Property }
import ./spelling

// A position in the original text, counted from 0 in both units. A character is a code point.
pub data Offset { byte: Int, character: Int }

// The offset is in the text, and its two units name the same place.
pub spec fn is_place(text: [u8], offset: Offset) -> Bool {
  0 <= offset.byte <= text.size and offset.character == text[..offset.byte].char_count()
}

pub spec fn is_range(text: [u8], start: Offset, end: Offset) -> Bool {
  is_place(text, start) and is_place(text, end) and start.byte < end.byte
}

proof fn char_counts_add_up(text: [u8], start: Int, end: Int) {
  require 0 <= start <= end <= text.size
  claim text[..end].char_count() == text[..start].char_count() + text[start..end].char_count()
  decreases end

  if start < end { char_counts_add_up(text, start, end - 1) }
}

pub type Kind =
  | letter  // A letter or a digit, which joins its neighbors in a word.
  | sign    // A word by itself, such as an emoji or a Chinese character.
  | punctuation
  | space
  | line_break

// `base` is the glyph's first visible character, in ASCII if it's a styled form of an ASCII one.
pub data Glyph {
  kind: Kind,
  base: Char,
  // It's a keycap or a circled number, such as people begin a list's lines with.
  is_list_digit: Bool,
  start: Offset,
  end: Offset,
}

// Leaves out the invisible ones, so that they can't split a word or hide a punctuation mark.
pub fn split(text: Str) -> List<Glyph> {
  claim every glyph in result { is_range(text, glyph.start, glyph.end) }
  claim every j in 0..result.size {
    every i in 0..j { result[i].end.byte <= result[j].start.byte }
  }

  var glyphs = List<Glyph>(), start = Offset { byte: 0, character: 0 }
  masked = mask_letter_emoji(text)
  for outline in unicode.graphemes(masked) {
    invariant is_place(text, start)

    grapheme = text[start.byte..start.byte + outline.size]
    proof char_counts_add_up(text, start.byte, start.byte + grapheme.size)
    end = Offset {
      byte: start.byte + grapheme.size,
      character: start.character + grapheme.char_count(),
    }

    if first_visible(grapheme) is some(typed) {
      base = spelling.unstyled(typed)
      is_list_digit = grapheme.size > 1
        and (is_circled_number(typed) or (base.is_digit() and grapheme.contains(keycap)))
      glyphs.push(Glyph { kind: kind_of(base), base, is_list_digit, start, end })
    } else if grapheme.chars.any(spelling.is_mark) and edit glyphs.last() is some(previous) {
      previous.end = end  // An invisible character came between it and its mark.
    }

    start = end
  }

  glyphs
}

// A zero-width joiner makes two emoji one grapheme, but it mustn't tie 🅱 to an emoji, since it
// wouldn't tie a b. So this replaces each letter that's an emoji with one of as many bytes that
// isn't.
fn mask_letter_emoji(text: Str) -> Text {
  if not text.contains("\u{200d}") { return text }

  var masked = ""
  for character in text.chars {
    masked.push_char(match character {
      '🅰' | '🅱' | '🅾' | '🅿' => '𝐱'
      'Ⓜ' | 'ℹ' => 'ｘ'
      else => character
    })
  }

  masked
}

fn first_visible(grapheme: Str) -> Char? {
  for character in grapheme.chars {
    if is_blank(character) or not spelling.takes_no_room(character) { return character }
  }

  none
}

// The Hangul fillers and the empty Braille cell aren't spaces to Unicode, but they look like them.
fn is_blank(character: Char) -> Bool {
  character.is_space() or character is '\u{3164}' | '\u{ffa0}' | '\u{2800}'
}

const keycap = "\u{20e3}"

fn is_circled_number(character: Char) -> Bool {
  character is '①'..='⑳' | '⓪'..='⓿' | '❶'..='➓' | '㉈'..='㉏' | '㉑'..='㉟' | '㊱'..='㊿' | '🄋' | '🄌'
}

fn kind_of(base: Char) -> Kind {
  match base {
    'a'..='z' | 'A'..='Z' | '0'..='9' => :letter
    '\n' | '\r' | '\u{85}' | '\u{2028}' | '\u{2029}' => :line_break
    '$' | '%' | '+' => :sign
    '!'..='~' => :punctuation
    _ if is_blank(base) => :space
    _ if spelling.is_apostrophe(base) => :punctuation
    else => kind_beyond_ascii(base)
  }
}

fn kind_beyond_ascii(base: Char) -> Kind {
  label = unicode.category(base).label
  if label.starts_with("P") or label == "Sk" { return :punctuation }
  is_in_words = label[0] is 'L' | 'M' | 'N'
  if is_in_words and not is_written_without_spaces(base) { :letter } else { :sign }
}

fn is_written_without_spaces(base: Char) -> Bool {
  match unicode.script(base) {
    :han | :hiragana | :katakana | :thai | :lao | :khmer | :myanmar => true
    // Unicode gives no script to a letter that several share, such as the ー of both kana.
    :common => used_in_chinese.has(base) or used_in_kana.has(base)
    else => false
  }
}

const used_in_chinese = Property("scx=Han")
const used_in_kana = Property("scx=Katakana")
