// Decides when two spellings are the same word. The words of posts and of rules both come here.
import unicode

// Returns a word in lower case, with plain letters in place of styled ones and look-alikes, and
// without accents, apostrophes or invisible characters.
pub fn normalize(word: Str) -> Text {
  if word.bytes.all(byte => byte.is_letter() or byte.is_digit()) { return word.lower_ascii() }

  // Decomposing would turn "´" into a space, "⒜" into "(a)" and "ϲ" into a sigma.
  var typed = ""
  for character in word.chars {
    typed.push_char(if character == '´' { '\'' } else { fancy_letter(character) else character })
  }

  // Folding would turn the Greek iota below into a letter.
  decomposed = unicode.nfkd(typed).replace("\u{345}", "")

  // Decomposing can reveal a capital, and folding can make a letter that decomposes.
  folded = unicode.nfkd(unicode.fold_full(decomposed))
  var plain = "", letter = ' '
  for character in folded.chars {
    if not takes_no_room(character) and not is_apostrophe(character) {
      letter = fancy_letter(character) else latin_look_alike(character)
      plain.push_char(letter)
    } else if is_own_mark(character, letter) {
      plain.push_char(character)
    }
  }

  plain
}

// Returns the ASCII character that this is a wide, bold or other form of, or else the same one.
pub fn unstyled(character: Char) -> Char {
  if character.utf8_size() == 1 { return character }
  if fancy_letter(character) is some(letter) { return letter }

  plain = unicode.nfkd("{character}")
  if plain.size == 1 { Char(plain[0]) } else { character }
}

// If a word is one letter with no accent, returns it in lower case, and plain if it's styled or
// fancy. A look-alike stays as it is.
pub fn lone_letter(word: Str) -> Char? {
  drawn = word.chars.filter(character => is_mark(character) or not takes_no_room(character))
  [typed] = drawn[..] else return none
  [letter] = unicode.nfkd("{unstyled(typed)}").char_list()[..] else return none
  unstyled(unicode.lower_char(letter))
}

// Each of these begins an alphabet that runs from a to z.
const enclosed_alphabets: List<Char> = ['⒜', '🄐', '🅐', '🅰']

// Fancy-text generators use some letters that Unicode doesn't decompose into the plain ones.
fn fancy_letter(character: Char) -> Char? {
  for first in enclosed_alphabets {
    position = Int(character) - Int(first)
    if 0 <= position < 26 { return Char('a' + u8(position)) }
  }

  reshaped_letter(character)
}

// These are the small capitals, the letters with a stroke, and the Greek sigma that's shaped like a
// c. Its capital is listed because it decomposes. Other capitals come here once they're folded.
table reshaped_letter(character: Char) -> Char? {
  'ᴀ'                           => 'a'
  'ʙ'                           => 'b'
  'ᴄ' or '\u{3f2}' or '\u{3f9}' => 'c'
  'ᴅ' or 'đ'                    => 'd'
  'ᴇ'                           => 'e'
  'ꜰ' or '\u{493}'              => 'f'
  'ɢ'                           => 'g'
  'ʜ' or 'ħ'                    => 'h'
  'ɪ'                           => 'i'
  'ᴊ'                           => 'j'
  'ᴋ'                           => 'k'
  'ʟ' or 'ł'                    => 'l'
  'ᴍ'                           => 'm'
  'ɴ'                           => 'n'
  'ᴏ' or 'ø'                    => 'o'
  'ᴘ'                           => 'p'
  'ꞯ'                           => 'q'
  'ʀ'                           => 'r'
  'ꜱ'                           => 's'
  'ᴛ' or 'ŧ'                    => 't'
  'ᴜ'                           => 'u'
  'ᴠ'                           => 'v'
  'ᴡ'                           => 'w'
  'ʏ'                           => 'y'
  'ᴢ'                           => 'z'
  else                          => none
}

// People type any of these for one.
pub fn is_apostrophe(character: Char) -> Bool {
  character is '\'' | '’' | '‘' | '‛' | 'ʼ' | '´' | '`' | '′'
}

// Returns whether a character is invisible, or is only drawn on the one before it.
pub fn takes_no_room(character: Char) -> Bool {
  unicode.category(character) is :control | :format | :nonspacing_mark | :enclosing_mark
    or is_skin_tone(character)
    or unicode.is_default_ignorable(character)
}

pub fn is_mark(character: Char) -> Bool {
  unicode.category(character) is :nonspacing_mark and not unicode.is_default_ignorable(character)
}

// A mark from the letter's own script, such as a Hindi vowel, makes a different word. So do the two
// voicing marks of Japanese. Accents belong to no one script.
fn is_own_mark(mark: Char, letter: Char) -> Bool {
  if mark is '\u{3099}' | '\u{309a}' { return unicode.script(letter) is :hiragana | :katakana }
  is_mark(mark) and unicode.script(mark) == unicode.script(letter)
}

fn is_skin_tone(character: Char) -> Bool { character is '\u{1f3fb}'..='\u{1f3ff}' }

// These are the Cyrillic and Greek letters that pass for Latin ones, in either case. Case makes no
// difference, so a letter whose two cases look like different ones is read as its capital is.
table latin_look_alike(letter: Char) -> Char {
  '\u{430}' or '\u{3b1}'              => 'a'
  '\u{432}' or '\u{3b2}'              => 'b'
  '\u{441}'                           => 'c'
  '\u{501}'                           => 'd'
  '\u{435}' or '\u{3b5}'              => 'e'
  '\u{43d}' or '\u{4bb}' or '\u{3b7}' => 'h'
  '\u{456}' or '\u{3b9}' or '\u{131}' => 'i'
  '\u{458}' or '\u{3f3}'              => 'j'
  '\u{43a}' or '\u{3ba}'              => 'k'
  '\u{4cf}'                           => 'l'
  '\u{43c}' or '\u{3bc}'              => 'm'
  '\u{3bd}'                           => 'n'
  '\u{43e}' or '\u{3bf}'              => 'o'
  '\u{440}' or '\u{3c1}'              => 'p'
  '\u{51b}'                           => 'q'
  '\u{455}'                           => 's'
  '\u{442}' or '\u{3c4}'              => 't'
  '\u{475}'                           => 'v'
  '\u{51d}'                           => 'w'
  '\u{445}' or '\u{3c7}'              => 'x'
  '\u{443}' or '\u{4af}' or '\u{3c5}' => 'y'
  '\u{3b6}'                           => 'z'
  else                                => letter
}

// The letter that a digit or a sign stands for. A 1 stands for an l as well.
table disguised_letter(byte: u8) -> u8 {
  '0'        => 'o'
  '1'        => 'i'
  '3'        => 'e'
  '4' or '@' => 'a'
  '5' or '$' => 's'
  '7'        => 't'
  else       => byte
}

fn stands_for(seen: Char, wanted: Char) -> Bool {
  byte = u8.of(Int(seen)) else return false
  Char(disguised_letter(byte)) == wanted or (seen == '1' and wanted == 'l')
}

// A letter that's typed this many times in a row has been stretched, as in "freeee".
const stretched_run = 3

// Returns whether a post's word is the word that a rule wants, perhaps in disguise. Both have been
// normalized. A word with no letter is a number or a sign, and is only ever itself.
pub fn reads_as(seen: Str, wanted: Str) -> Bool {
  if seen == wanted { return true }

  has_latin = seen.bytes.any(byte => byte.is_letter())
  typed = seen.char_list()
  letters = wanted.char_list()

  // `ends` has the size of each start of `letters` that `typed[..at]` can stand for. There can be
  // several, since the "eee" of "freee3" has to leave an "e" for the "3".
  var at = 0, ends: List<Int> = [0]
  while at < typed.size and not ends.is_empty() {
    run = run_length(typed, at)
    size = if run >= stretched_run { run } else { 1 }
    var next = List<Int>()
    for end in ends {
      letter = letters.get(end) else continue
      if typed[at] != letter and not (has_latin and stands_for(typed[at], letter)) { continue }
      for taken in 1..=min(size, run_length(letters, end)) { next.push_unique(end + taken) }
    }

    ends = next
    at += size
  }

  ends.has(letters.size)
}

// Returns how many times a letter repeats from this position on. Anything else counts as one.
fn run_length(word: [Char], start: Int) -> Int {
  var end = start + 1
  while word.get(end) == word[start] and unicode.is_letter(word[start]) { end += 1 }
  end - start
}

// Returns a key for looking a normalized word up. A word has the same key as any that it reads as,
// but so may others, so a match still has to pass `reads_as`.
pub fn lookup_key(word: Str) -> List<u8> {
  if word.is_ascii() { return key_of_bytes(word) }

  var characters = word.char_list()
  characters.dedup()
  var short = ""
  for character in characters { short.push_char(character) }
  key_of_bytes(short)
}

// Every word of every post comes through here, and bytes are quicker than characters.
fn key_of_bytes(word: [u8]) -> List<u8> {
  var key = List<u8>()
  for byte in word {
    letter = if byte == 'l' { 'i' } else { disguised_letter(byte) }
    if key.last() != letter { key.push(letter) }
  }

  key
}
