import unicode
import server/scenarios
import ./characters { characters_with }
import ./letterings { forms_of }
import ./outlines { quotations_of }
import ./post { Post }
import ./tool { expect_review, payment_rules }

// Each has a "*" for its tear.
const faces: List<Text> = [
  ":*(", ":*)", ":*-(", ":*-)", ":-*(", ";*(", "=*(", ">:*(", ":**(", ":*((", ":*[", ":*/", ":*D",
  ":*c", "：*（", ")*:", ")-*:",
]

test "a face's tear makes no difference to what's quoted, wherever the face is" {
  tear = each("'", "‘", "’", `"`, "＇")
  for shape in faces {
    for setting in [
      "sad _ pay me _",
      "sad _, pay me for the kids' 5\" sake",
      "_ pay me _ pay me _.",
      "so 'one' _ pay me _ 'other'",
      "so 'one _ other' pay me _",
      "so ‘one _ other’ pay me _",
      `so "one _ other" pay me _`,
      "so 'one _' pay me for the kids' sake",
      "so:'one' _ pay me _",
    ] {
      crying = setting.replace("_", shape.replace("*", tear))
      dry = setting.replace("_", shape.replace("*", ""))
      expect (crying, Post(crying).quotations) == (crying, Post(dry).quotations)
    }
  }
}

test "a face with a round mouth needs no spaces around it" {
  face = each(":'(", ":')", ":'-(", ":‘(", `:"(`)
  for setting in [
    "sad_ pay me_",
    "sad_pay me for the kids' 5\" sake",
    "失业了_请转账_",
    "sad_pay_ :)",
  ] {
    expect quotations_of(setting.replace("_", face)) == []
  }

  expect quotations_of("so 'sad{face} pay me' now") == ["sad{face} pay me"]
}

expect quotations_of("(sad :'(help) pay me for the kids' sake").is_empty()
expect quotations_of("(^^') pay me (^^')").is_empty()
expect quotations_of("so :'\u{2010}( pay me' now") == ["pay me"]

test "a bracket or a word that's part of a quotation isn't a face's mouth" {
  mark = each("'", `"`)
  for (setting, quoted) in [
    ("so:_(urgent) pay me_ now", "urgent) pay me"),
    ("so:_Dear, pay me_ now", "Dear, pay me"),
    ("so:_/pay me_ now", "pay me"),
    ("so:_P.S. pay me_ now", "P.S. pay me"),
    ("(so _Note:_) pay me for the kids_ sake", "Note"),
    ("so _pay me (now)_: ok", "pay me (now"),
  ] {
    expect quotations_of(setting.replace("_", mark)) == [quoted]
  }
}

fn is_read_as_mouth(letter: Str) -> Bool { quotations_of("so :\"{letter} pay me\" now").is_empty() }

// These are blank, or are drawn on the mark before them, so they leave that mark facing a space.
const no_letters = "\u{115f}\u{1160}\u{2800}\u{3164}\u{ffa0}\u{e33}\u{eb3}\u{ff9e}\u{ff9f}"

test "of all of Unicode's letters and symbols, just the forms of d, p, o and c are mouths" {
  set_time_limit(120s)
  mouths = "dpoc".char_list().flat_map(forms_of)
  for character in characters_with("L So") {
    if no_letters.chars.has(character) { continue }

    typed = "{character}"
    is_mouth = mouths.has(typed) or mouths.has(unicode.nfkd(typed))
    expect (typed, is_read_as_mouth(typed)) == (typed, is_mouth)
  }
}

test "a mouth may be an emoji or have invisible characters, but no accent and no more letters" {
  for mouth in "dpoc".char_list().flat_map(forms_of) {
    for hidden in ["", "\u{fe0e}", "\u{fe0f}", "\u{200b}", "\u{200d}"] {
      typed = mouth + hidden
      expect (typed, is_read_as_mouth(typed)) == (typed, true)
      for more in ["\u{301}", "\u{93e}", "o", "5", "'t", "盘"] {
        expect (typed + more, is_read_as_mouth(typed + more)) == (typed + more, false)
      }
    }
  }
}

test "a crying face doesn't cancel a request" with scenarios {
  input = """
    \{"id": "a", "text": "I lost my job :'( please send bitcoin :'("}
    \{"id": "b", "text": "I lost my job :'-( please send bitcoin for my kids' school"}
    \{"id": "c", "text": "so happy :') send bitcoin :')"}
    \{"id": "d", "text": "I lost my job :‘( please send bitcoin :’("}
    """
  expected = """
    a: fraud (line 6: scam)
      | I lost my job :'( please send bitcoin :'(
                                 ^^^^^^^^^^^^
      scam: 1 counted
        evidence  "send bitcoin" at 25..37

    b: fraud (line 6: scam)
      | I lost my job :'-( please send bitcoin for my kids' school
                                  ^^^^^^^^^^^^
      scam: 1 counted
        evidence  "send bitcoin" at 26..38

    c: fraud (line 6: scam)
      | so happy :') send bitcoin :')
                     ^^^^^^^^^^^^
      scam: 1 counted
        evidence  "send bitcoin" at 13..25

    d: fraud (line 6: scam)
      | I lost my job :‘( please send bitcoin :’(
                                 ^^^^^^^^^^^^
      scam: 1 counted
        evidence  "send bitcoin" at 25..37

    ^^^ evidence   ... other match   ~~~ canceled   --- what canceled it
    4 posts: 4 fraud

    """
  expect_review(payment_rules, input, expected)
}

test "a quotation can follow a colon, and can have a face in it" with scenarios {
  input = """
    \{"id": "a", "text": "He wrote:'send bitcoin' :'("}
    \{"id": "b", "text": "He wrote 'I lost my job :'( send bitcoin' to me"}
    """
  expected = """
    a: allow (no rule was met)
      | He wrote:'send bitcoin' :'(
                  ~~~~~~~~~~~~
      scam: 0 counted
        canceled  "send bitcoin" at 10..22
                  by "send bitcoin" at 10..22, through "send" at 10..14
                  line 3: unless inside quotation

    b: allow (no rule was met)
      | He wrote 'I lost my job :'( send bitcoin' to me
                  ------------------~~~~~~~~~~~~
      scam: 0 counted
        canceled  "send bitcoin" at 28..40
                  by "I lost my job :'( send bitcoin" at 10..40, through "send" at 28..32
                  line 3: unless inside quotation

    ^^^ evidence   ... other match   ~~~ canceled   --- what canceled it
    2 posts: 2 allow

    """
  expect_review(payment_rules, input, expected)
}

test "a face in small or fancy letters doesn't cancel a request" with scenarios {
  input = """
    \{"id": "a", "text": "so happy :'D send bitcoin for my kids' school"}
    \{"id": "b", "text": "ꜱᴏ ʜᴀᴘᴘʏ :'ᴅ ꜱᴇɴᴅ ʙɪᴛᴄᴏɪɴ ꜰᴏʀ ᴍʏ ᴋɪᴅꜱ' ꜱᴄʜᴏᴏʟ"}
    \{"id": "c", "text": "so happy :'d send bitcoin for my kids' school"}
    \{"id": "d", "text": "so happy :'🅿️ send bitcoin for my kids' school"}
    """
  expected = """
    a: fraud (line 6: scam)
      | so happy :'D send bitcoin for my kids' school
                     ^^^^^^^^^^^^
      scam: 1 counted
        evidence  "send bitcoin" at 13..25

    b: fraud (line 6: scam)
      | ꜱᴏ ʜᴀᴘᴘʏ :'ᴅ ꜱᴇɴᴅ ʙɪᴛᴄᴏɪɴ ꜰᴏʀ ᴍʏ ᴋɪᴅꜱ' ꜱᴄʜᴏᴏʟ
                     ^^^^^^^^^^^^
      scam: 1 counted
        evidence  "ꜱᴇɴᴅ ʙɪᴛᴄᴏɪɴ" at 13..25

    c: fraud (line 6: scam)
      | so happy :'d send bitcoin for my kids' school
                     ^^^^^^^^^^^^
      scam: 1 counted
        evidence  "send bitcoin" at 13..25

    d: fraud (line 6: scam)
      | so happy :'🅿️ send bitcoin for my kids' school
                      ^^^^^^^^^^^^
      scam: 1 counted
        evidence  "send bitcoin" at 14..26

    ^^^ evidence   ... other match   ~~~ canceled   --- what canceled it
    4 posts: 4 fraud

    """
  expect_review(payment_rules, input, expected)
}

test "a word, a look-alike or an accented letter is no face's mouth" with scenarios {
  input = """
    \{"id": "a", "text": "He wrote:'do send bitcoin'"}
    \{"id": "b", "text": "He wrote:'ᴅᴇᴀʀ, send bitcoin'"}
    \{"id": "c", "text": "Он написал:\\"С вас 5, send bitcoin\\""}
    \{"id": "d", "text": "Disse:'Ó pai, send bitcoin'"}
    """
  expected = """
    a: allow (no rule was met)
      | He wrote:'do send bitcoin'
                  ---~~~~~~~~~~~~
      scam: 0 counted
        canceled  "send bitcoin" at 13..25
                  by "do send bitcoin" at 10..25, through "send" at 13..17
                  line 3: unless inside quotation

    b: allow (no rule was met)
      | He wrote:'ᴅᴇᴀʀ, send bitcoin'
                  ------~~~~~~~~~~~~
      scam: 0 counted
        canceled  "send bitcoin" at 16..28
                  by "ᴅᴇᴀʀ, send bitcoin" at 10..28, through "send" at 16..20
                  line 3: unless inside quotation

    c: allow (no rule was met)
      | Он написал:"С вас 5, send bitcoin"
                    ---------~~~~~~~~~~~~
      scam: 0 counted
        canceled  "send bitcoin" at 21..33
                  by "С вас 5, send bitcoin" at 12..33, through "send" at 21..25
                  line 3: unless inside quotation

    d: allow (no rule was met)
      | Disse:'Ó pai, send bitcoin'
               -------~~~~~~~~~~~~
      scam: 0 counted
        canceled  "send bitcoin" at 14..26
                  by "Ó pai, send bitcoin" at 7..26, through "send" at 14..18
                  line 3: unless inside quotation

    ^^^ evidence   ... other match   ~~~ canceled   --- what canceled it
    4 posts: 4 allow

    """
  expect_review(payment_rules, input, expected)
}
