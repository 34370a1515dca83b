// Compares the items that are found with a slow model, which is written from README.md and
// NOTES.md. It's told where the words are, tries every range of the text, and keeps the longest
// that fits.
import random
import ./items { Kind }
import ./words { Word }

const digits = ascii_set("0123456789")
const in_part = ascii_set_where(byte => byte is 'a'..='z' | '0'..='9' | '-')
const in_handle = ascii_set_where(byte => byte is 'a'..='z' | '0'..='9' | '_')
const in_word = ascii_set_where(byte => byte is 'a'..='z' | '0'..='9' | '*')
const in_link = ascii_set("abcdefghijklmnopqrstuvwxyz0123456789*-._~/?#@:%&=+")

fn is_run(text: Str, set: AsciiSet) -> Bool {
  not text.is_empty() and text.bytes.all(byte => set.has(byte))
}

fn is_host(text: Str) -> Bool {
  parts = text.split('.').list()
  parts.size >= 2
    and parts.all(part => is_run(part, in_part))
    and parts[parts.size - 1][0].is_letter()
}

fn is_email(text: Str) -> Bool {
  (mailbox, some(host)) = text.cut('@') else return false
  mailbox.split_in(ascii_set("._-+")).all(word => is_run(word, in_word))
    and is_host(host)
    and not host.ends_with("-")
}

fn is_link(text: Str, after: Str) -> Bool {
  if not is_run(text, in_link) or not in_word.has(text[0]) { return false }
  if text.trim_end_chars(ascii_set("-._~?#@:&=")) != text { return false }

  whole = text + after
  var host = whole[..0]
  for end in 0..=whole.size {
    ends_part = not (whole.get(end) is some(next) and in_part.has(next))
    if ends_part and is_host(whole[..end]) { host = whole[..end] }
  }

  parts = host.trim_end_chars("-").split('.').list()
  text.starts_with("http://")
    or parts[0] == "www"
    or parts[1..].any(part => part is "com" | "net" | "org")
    or (not host.is_empty() and whole.get(host.size) == '/')
}

fn is_number(text: Str) -> Bool {
  text.trim_suffix("k").split_in(ascii_set(",.")).all(group => is_run(group, digits))
}

fn is_amount(text: Str) -> Bool {
  [text.strip_prefix("$"), text.strip_suffix("$"), text.strip_suffix(" usd")].any(
    rest => rest is some(number) and is_number(number)
  )
}

fn is_groups(text: Str) -> Bool {
  text.split_in(ascii_set(" -.")).all(group => is_run(group, digits))
}

// A run has the shape of a phone, with any number of digits.
fn is_run_of_digits(text: Str) -> Bool {
  (before, some(rest)) = text.trim_prefix("+").cut('(') else return is_groups(text.trim_prefix("+"))
  (inside, some(after)) = rest.cut(')') else return false
  is_run(inside, digits)
    and (before.is_empty() or is_groups(before) or is_groups(before + "0"))
    and (after.is_empty() or is_groups(after) or is_groups("0" + after))
}

fn is_handle(text: Str, after: Str) -> Bool {
  name = text.strip_prefix("@") else return false
  is_run(name, in_handle)
    and name.bytes.any(byte => byte.is_letter())
    and not (after.get(0) is some(next) and (in_handle.has(next) or next == '*'))
}

fn fits(kind: Kind, text: Str, after: Str) -> Bool {
  match kind {
    :email => is_email(text)
    :link => is_link(text, after)
    :amount => is_amount(text)
    :phone => is_run_of_digits(text)
    :handle => is_handle(text, after)
  }
}

// Returns the longest range of whole words that fits, and has this one as its first word.
fn longest(kind: Kind, text: Str, all: [Word], first: Size) -> (Int, Int)? {
  for start in (all.get(first - 1)?.end.byte else 0)..=all[first].start.byte {
    for end in reverse all[first].end.byte..=text.size {
      is_whole = not all.any(word => word.start.byte < end < word.end.byte)
      if is_whole and fits(kind, text[start..end], text[end..]) { return (start, end) }
    }
  }

  none
}

// Writes each word that has a sign inside it as stars. If it follows a period and has an "@", then
// what's before that is kept, since it may end a link's host.
fn mask(text: Str, all: [Word]) -> Text {
  var masked = ""
  for word in all {
    masked.add(text[masked.size..word.start.byte])
    typed = text[word.start.byte..word.end.byte]
    if typed.size == 1 or is_run(typed, in_word) {
      masked.add(typed)
    } else if masked.ends_with(".") and typed.cut('@') is (part, some(_)) {
      masked.add(part.replace("'", "x").replace("$", "x").pad_end(typed.size, '*'))
    } else {
      masked.add("*".repeat(typed.size))
    }
  }

  masked + text[masked.size..]
}

fn model(text: Str) -> List<(Kind, Int, Int)> {
  all = words.split(text).words
  masked = mask(text, all)
  var found = List<(Kind, Int, Int)>(), long_run_end = 0
  for first, word in all {
    for kind in Kind.all {
      if word.start.byte < (found.last()?.2 else 0) { break }
      if kind is :phone and word.start.byte < long_run_end { continue }

      (start, end) = longest(kind, masked, all, first) else continue
      count = text[start..end].bytes.count(byte => byte.is_digit())
      if kind is :phone and count > 15 { long_run_end = end }
      if kind is not :phone or 10 <= count <= 15 { found.push((kind, start, end)) }
    }
  }

  found
}

// Each list has the makings of some kinds, since a draw from all of them would seldom make an item.
const themes: List<Text> = [
  "a|www|com|5|.|.|.|-|/|@|_|+|http://|?| |'|$",
  "a.|www.|5.|com|a|5|-|@|/|:",
  "5|5k|,|.|$| usd| |a|'|@",
  "555|55555|5| |-|.|(|)|(55)|+|$|a|\n",
  "@|_|a|5|.|'|5555555555| ",
]

test "the items of any text are those that the model finds" (seed: u64) {
  var rng = random.new(seed)
  for theme in themes {
    bits = theme.split('|').list()
    for _ in 0..10 {
      var text = ""
      for _ in 0..12 { text.add(bits[rng.below(bits.size)]) }
      split = words.split(text)
      found =
        items.find(split.reading(text)).map(item => (item.kind, item.start.byte, item.end.byte))
      if found != model(text) { panic("in {text}, found {found} and not {model(text)}") }
    }
  }
}
