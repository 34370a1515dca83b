// Recognizes the tears of a face such as :'( or )-': so that they aren't taken for quotation marks.
// Each position is that of a piece in one paragraph.
import ./reading { Reading }
import ./spelling

// Returns where a face's tears and nose end, if they begin here.
pub fn tears_end(paragraph: Reading, start: Size) -> Size? {
  if not is_tear_or_nose(paragraph, start) or is_tear_or_nose(paragraph, start - 1) { return none }

  var end = start
  while is_tear_or_nose(paragraph, end) { end += 1 }

  is_upright = is_eyes(paragraph, start - 1) and is_mouth(paragraph, start - 1, end)
  is_reversed =
    is_round(paragraph, start - 1) and paragraph.is_gap(start - 2) and is_eyes(paragraph, end)
  if is_upright or is_reversed { end } else { none }
}

// Of the hyphens, only the ASCII one is a nose.
fn is_tear_or_nose(paragraph: Reading, at: Int) -> Bool {
  paragraph.mark_at(at) is some('\'' | '‘' | '’' | '"' | '^') or paragraph.has_punctuation(at, '-')
}

fn is_eyes(paragraph: Reading, at: Int) -> Bool { paragraph.mark_at(at) is some(':' | ';' | '=') }

fn is_round(paragraph: Reading, at: Int) -> Bool { paragraph.mark_at(at) is some('(' | ')') }

// Straight after a word, a bracket that has a partner is no mouth, as in
// wrote:'(urgent) pay' and (see 'Note:').
fn is_mouth(paragraph: Reading, eyes: Int, at: Size) -> Bool {
  piece = paragraph.pieces.get(at) else return false
  is_alone =
    paragraph.is_gap(at + 1) or not (paragraph.is_word(at + 1) or paragraph.is_word(at + 2))
  match piece.base {
    '(' => paragraph.is_gap(eyes - 1) or is_alone or not is_closed_later(paragraph, at)
    ')' => paragraph.is_gap(eyes - 1) or not is_opened_earlier(paragraph, at)
    '[' | ']' | '{' | '}' | '/' | '\\' | '|' | '<' => is_alone
    else => is_alone
      and piece.kind is :letter
      and spelling.lone_letter(paragraph.typed_at(at)) is some('d' | 'p' | 'o' | 'c')
  }
}

fn is_closed_later(paragraph: Reading, opening: Size) -> Bool {
  for at in opening + 1..paragraph.pieces.size {
    if is_round(paragraph, at) {
      return paragraph.pieces[at].base == ')'
        and not paragraph.is_gap(at - 1)
        and not ends_face(paragraph, at)
    }
  }

  false
}

fn is_opened_earlier(paragraph: Reading, closing: Size) -> Bool {
  for at in reverse 0..closing {
    if is_round(paragraph, at) {
      return paragraph.pieces[at].base == '('
        and not paragraph.is_gap(at + 1)
        and not ends_face(paragraph, at)
    }
  }

  false
}

fn ends_face(paragraph: Reading, bracket: Size) -> Bool {
  is_eyes(paragraph, bracket - 1) or is_tear_or_nose(paragraph, bracket - 1)
}
