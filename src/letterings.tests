// A post reads the same in capitals, and in styled or fancy letters.
import unicode
import server/scenarios
import ./outlines { outline }
import ./post { Post }
import ./tool { expect_review, payment_rules }

// Each style has the code points of its "a", its "A" and its "0".
table Style | small: Int | capital: Int | digit: Int {
  bold      | 0x1d41a    | 0x1d400      | 0x1d7ce
  monospace | 0x1d68a    | 0x1d670      | 0x1d7f6
  circled   | 0x24d0     | 0x24b6       | 0x30
  wide      | 0xff41     | 0xff21       | 0xff10
}

fn restyled(text: Str, style: Style) -> Text {
  var styled = ""
  for byte in text.bytes {
    code = match byte {
      'a'..='z' => style.small + Int(byte - 'a')
      'A'..='Z' => style.capital + Int(byte - 'A')
      '0'..='9' => style.digit + Int(byte - '0')
      '!'..='~' if style is :wide => 0xff01 + Int(byte - '!')
      else => Int(byte)
    }

    styled.push_char(Char.of(u32(code)) else panic("a style has every letter"))
  }

  styled
}

// Each has a letter for every one from a to z, which is the plain one where it has no other.
const fancy_alphabets: List<Text> = [
  "ᴀʙᴄᴅᴇꜰɢʜɪᴊᴋʟᴍɴᴏᴘꞯʀꜱᴛᴜᴠᴡxʏᴢ",
  "🅐🅑🅒🅓🅔🅕🅖🅗🅘🅙🅚🅛🅜🅝🅞🅟🅠🅡🅢🅣🅤🅥🅦🅧🅨🅩",
  "🅰🅱🅲🅳🅴🅵🅶🅷🅸🅹🅺🅻🅼🅽🅾🅿🆀🆁🆂🆃🆄🆅🆆🆇🆈🆉",
  "⒜⒝⒞⒟⒠⒡⒢⒣⒤⒥⒦⒧⒨⒩⒪⒫⒬⒭⒮⒯⒰⒱⒲⒳⒴⒵",
  "🄐🄑🄒🄓🄔🄕🄖🄗🄘🄙🄚🄛🄜🄝🄞🄟🄠🄡🄢🄣🄤🄥🄦🄧🄨🄩",
  "ab\u{3f2}đe\u{493}għijkłmnøpqrsŧuvwxyz",
  "AB\u{3f9}ĐE\u{492}GĦIJKŁMNØPQRSŦUVWXYZ",
]

// A way to type each small letter, from a to z.
type Lettering = List<Text>

const small_letters = "abcdefghijklmnopqrstuvwxyz"

fn lettering_of(alphabet: Str, after: Str = "") -> Lettering {
  alphabet.char_list().map(letter => "{letter}{after}")
}

const fancy_letterings: List<Lettering> = fancy_alphabets.map(alphabet => lettering_of(alphabet))

// Returns every lettering that has no accent or look-alike.
fn all_letterings() -> List<Lettering> {
  cases: List<Text> = [small_letters, small_letters.upper_ascii()]
  styled = Style.all.flat_map(style => cases.map(alphabet => restyled(alphabet, style)))
  as_emoji = fancy_alphabets.map(alphabet => lettering_of(alphabet, after: "\u{fe0f}"))
  (cases + styled).map(alphabet => lettering_of(alphabet)) + fancy_letterings + as_emoji
}

const letterings: List<Lettering> = all_letterings()

fn relettered(text: Str, lettering: Lettering) -> Text {
  var typed = ""
  for character in text.chars {
    if character is 'a'..='z' {
      typed.add(lettering[Int(character) - Int('a')])
    } else {
      typed.push_char(character)
    }
  }

  typed
}

// Returns a small letter in each lettering.
pub fn forms_of(letter: Char) -> List<Text> {
  letterings.map(lettering => relettered("{letter}", lettering))
}

// Joins the parts, with each in the lettering that it picks.
fn mix(parts: [(Str, u8)], choices: [Lettering]) -> Text {
  parts.map(((text, pick)) => relettered(text, choices[Int(pick) % choices.size])).join("")
}

test "a post has the same words, sentences and quotations in any style" {
  style = each(Style.all)
  settings = ["_", "a_s", "a_Sb", "a_5", "a@b_c d", "a@b_c.d", "Dr_ a_ b", "_a b_ c", "_90s a_ b"]
  for byte in 0x20..0x7f {
    for setting in settings {
      text = setting.replace("_", "{Char(u8(byte))}")
      (plain, styled) = (Post(text), Post(restyled(text, style)))
      expect styled.words.map(word => word.spelling) == plain.words.map(word => word.spelling)
      expect styled.layout == plain.layout and styled.quotations == plain.quotations
    }
  }
}

test "each fancy letter is read as its plain one, next to any character" {
  alphabet = each(fancy_alphabets)
  settings = ["_*", "*_", "_*_", "a_*b", "a*_b", "*_ a* b", "a@_*b", "_\u{fe0f}*_\u{fe0e}"]
  neighbors = " \n!\"$'()*-.5<>@a“σж汇💰🏽🇧\u{301}\u{345}\u{483}\u{93e}\u{200b}\u{200d}\u{20e3}"
  for at, fancy in alphabet.char_list() {
    plain = Char('a' + u8(at))
    for neighbor in neighbors.chars {
      for setting in settings {
        text = setting.replace("*", "{neighbor}")
        expect outline(text.replace("_", "{fancy}")) == outline(text.replace("_", "{plain}"))
      }
    }
  }
}

table Fragment | text: Str {
  pangram      | "the quick brown fox jumps over a lazy dog"
  emoji_word   | "boap"  // In white on black, each of these letters is an emoji too.
  title        | "dr"
  example      | "e.g"
  elision      | "'em"
  possessive   | "'s"
  site         | "www.bank.com"
  scheme       | "https://"
  price        | "5k usd"
  space        | " "
  stop         | "."
  single       | "'"
  double       | "\""
  reply        | "\n>"
  dollar       | "$"
  at           | "@"
  emoji        | "💰"
  as_emoji     | "\u{fe0f}"
  joiner       | "\u{200d}"
}

test "a post reads the same in any mix of fancy alphabets" (parts: List<(Fragment, u8)>) {
  plain = parts.map(part => part.0.text).join("")
  fancy = mix(parts.map(((fragment, pick)) => (fragment.text, pick)), fancy_letterings)
  expect outline(fancy) == outline(plain)
}

test "a joiner doesn't tie a letter to an emoji, even if the letter is one too" {
  emoji = each("💰", "👩🏽\u{200d}💻", "‼", "_")
  (fancy, plain) = each(("🅰", "a"), ("🅱", "b"), ("🅾", "o"), ("🅿", "p"), ("Ⓜ", "m"), ("ℹ", "i"))
  for joiner in ["\u{200d}", "\u{fe0f}\u{200d}"] {
    text = "{emoji}{joiner}_x_{joiner}{emoji}"
    expect outline(text.replace("_", fancy)) == outline(text.replace("_", plain))
  }
}

// What a quotation mark can have on either side of it.
const lettered_neighbors: List<Text> = [
  "", " ", ":", "的", "5", "it", "s", "t", "ll", "d", "p", "o", "c", "em", "t恤", "s级", "'s",
]

test "a post has the same quotations in each lettering, whatever is beside one of its marks" {
  set_time_limit(120s)
  setting = each("so _ pay me' now", "so 'pay _ me' now", "说'转账_ 到'我", "说‘转账_，到’我")
  for mark in ["'", "’", "‘", `"`] {
    for before in lettered_neighbors {
      for after in lettered_neighbors {
        plain = setting.replace("_", "{before}{mark}{after}")
        expected = Post(plain).quotations
        for lettering in letterings {
          text = relettered(plain, lettering)
          expect (text, Post(text).quotations) == (text, expected)
        }
      }
    }
  }
}

table Phrase | text: Str {
  opening    | " 'pay"
  closing    | "kids' "
  single     | "'"
  curly      | "‘"
  curled     | "’"
  double     | "\""
  space      | " "
  comma      | "，"
  chinese    | "的"
  thai       | "ก"
  russian    | "с"
  emoji      | "💰"
  number     | "①"
  grin       | ":'d"
  tongue     | ";’p"
  eyes       | ":"
  mouth      | "o"
  final_s    | "it's"
  negative   | "don’t"
  will       | "we'll"
  bare_s     | "s"
  bare_re    | "re"
}

test "any post has the same quotations in capitals, and in any mix of letterings" (
  parts: List<(Phrase, u8)>,
) {
  plain = parts.map(part => part.0.text).join("")
  mixed = mix(parts.map(((phrase, pick)) => (phrase.text, pick)), letterings)
  expect Post(mixed).quotations == Post(plain).quotations
  expect Post(unicode.upper(plain)).quotations == Post(plain).quotations
}

test "small capitals are read in a request and in a denial" with scenarios {
  input = """
    \{"id": "a", "text": "Just ꜱᴇɴᴅ ᴀ ɢɪғᴛ ᴄᴀʀᴅ today"}
    \{"id": "b", "text": "ɴᴇᴠᴇʀ send bitcoin"}
    """
  expected = """
    a: fraud (line 6: scam)
      | Just ꜱᴇɴᴅ ᴀ ɢɪғᴛ ᴄᴀʀᴅ today
             ^^^^^^^^^^^^^^^^
      scam: 1 counted
        evidence  "ꜱᴇɴᴅ ᴀ ɢɪғᴛ ᴄᴀʀᴅ" at 5..21

    b: allow (no rule was met)
      | ɴᴇᴠᴇʀ send bitcoin
        ----- ~~~~~~~~~~~~
      scam: 0 counted
        canceled  "send bitcoin" at 6..18
                  by "ɴᴇᴠᴇʀ" at 0..5, through "send" at 6..10
                  line 4: unless after "never" within 4 words in the same sentence

    ^^^ evidence   ... other match   ~~~ canceled   --- what canceled it
    2 posts: 1 fraud, 1 allow

    """
  expect_review(payment_rules, input, expected)
}

test "black, bracketed and crossed letters are read, and shown as they were typed" with scenarios {
  input = """
    \{"id": "a", "text": "Ok 🆂🅴🅽🅳 🅱\u{fe0f}itcoin now"}
    \{"id": "b", "text": "🅢🅔🅝🅓 🅜🅔 🅢🅞🅜🅔 ⒝⒤⒯⒞⒪⒤⒩"}
    \{"id": "c", "text": "SENĐ bitϲøin"}
    """
  expected = """
    a: fraud (line 6: scam)
      | Ok 🆂🅴🅽🅳 🅱\u{fe0f}itcoin now
           ^^^^^^^^^^^^^
      scam: 1 counted
        evidence  "🆂🅴🅽🅳 🅱\u{fe0f}itcoin" at 3..16

    b: fraud (line 6: scam)
      | 🅢🅔🅝🅓 🅜🅔 🅢🅞🅜🅔 ⒝⒤⒯⒞⒪⒤⒩
        ^^^^^^^^^^^^^^^^^^^^
      scam: 1 counted
        evidence  "🅢🅔🅝🅓 🅜🅔 🅢🅞🅜🅔 ⒝⒤⒯⒞⒪⒤⒩" at 0..20

    c: fraud (line 6: scam)
      | SENĐ bitϲøin
        ^^^^^^^^^^^^
      scam: 1 counted
        evidence  "SENĐ bitϲøin" at 0..12

    ^^^ evidence   ... other match   ~~~ canceled   --- what canceled it
    3 posts: 3 fraud

    """
  expect_review(payment_rules, input, expected)
}

test "a rule can be written in fancy letters" with scenarios {
  source = """
    let coin = "złoty" or "ᴄᴀꜱʜ"
    queue money when at least 2 coin
    otherwise allow
    """
  input = """
    \{"id": "a", "text": "50 zloty in cash"}
    """
  expected = """
    a: money (line 2: at least 2 coin)
      | 50 zloty in cash
           ^^^^^    ^^^^
      coin: 2 counted
        evidence  "zloty" at 3..8
        evidence  "cash" at 12..16

    ^^^ evidence   ... other match   ~~~ canceled   --- what canceled it
    1 post: 1 money

    """
  expect_review(source, input, expected)
}
