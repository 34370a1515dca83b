# Notes

## Rules that must always hold
1. An exception cancels the passages that it covers, and leaves every other match in the post alive.
2. A canceled match is shown with its cause, and never counts toward a queue.
3. A highlight points to the exact characters that the author typed, however they were spelled. That
   goes for an item too, and for whatever follows a cut-off emoji.
4. A passage that's found by two routes counts once toward a threshold, and no two matches that count
   toward a `different` one say the same.
5. A post goes to the first queue in the file whose thresholds it meets.
6. A comparison of two policies lists every post whose queue changed, and no other.
7. A post in the fancy letters that are listed under Spelling gets the same queue and counts as in
   plain letters, unless `to` compares a host that's in them. In those letters or in capitals, it has
   the same quotations, whatever faces, apostrophes or other scripts it has.
8. A link or an email is `to` a host only if it really goes there or under it, whatever else it says
   or looks like, and also where it's only a piece of a longer address. The exceptions are where an
   address only seems to begin or end. Any blank ends one, so the link in
   `https://bank.example @167772161` is `to "bank.example"` even if that blank is U+2800 or U+3164,
   and the whole goes to 10.0.0.1. README.md has the others among its limits.
9. No word is in two items.
10. A face, or a Latin word or a number beside a quotation mark, doesn't get an unquoted request
    canceled. Where a single mark is left over, the request stays alive, though a real quotation may
    be missed. The limit is where two marks pass for apostrophes and none is left over, as in
    `购买'Nike'T-shirt请转账到App'M 码'`. That request is taken to be quoted.
11. A keycap or circled number in front of a word that begins with a letter never hides that word from
    a rule.

## Other rules
Counting
- A distance counts an item once if any of its words are between the two passages, even if one of
  the passages is in that item too.

Different passages
- Two matches say the same whatever their case, accents, punctuation, invisible characters, and
  styled, fancy or look-alike letters. A stretched letter, or a digit or a sign for one, differs.
- The earlier of two matches is the one that starts first. A canceled match is never a repeat.
- A repeat that overlaps a passage that counted is listed as a repeat. Repeats are only listed as such
  if the chosen rule counts the name with `different` alone.
- A heading has both counts if any `queue` line counts that name with `different`.
- A match that has all of a phone's words reads it as one word of its digits, without the `+`. One
  that has only some of them reads those as they are. Digits of different scripts differ.
- `different` is a name, except between `at least N` and another name.
- A chosen `at least 1 different` is shown in full, though a plain `at least 1` is left out.

Words
- A word is a run of letters and digits. An emoji, a symbol beyond ASCII, a private or unassigned
  character, `$`, `%` and `+` are each a word, and so is each character of Chinese, Japanese, Thai,
  Lao, Khmer or Burmese. An emoji that's a styled letter or digit, such as Ⓜ️ or 1️⃣, is read as that.
- Keycap or circled digits that begin a word are a word of their own if a letter follows them, even
  after an apostrophe, a `$` or an `@`. A link or an email begins after such a number, unless that
  follows an `@` or a `_`. Inside an item it stays, so `$5️⃣k` is one amount.
- Any other keycap or circled digit is part of its word, so s3️⃣nd is "send", and ①5end and Pay②Send
  are one word each.
- A zero-width joiner doesn't tie a letter such as 🅱️ to an emoji. They have their own offsets, but
  Unicode draws the two as one character, which is underlined as the first of them is.
- A wide or small form of an ASCII character, such as ＠, ％, ＂ or ＞, is that character.
- Other punctuation only separates words, in a phrase as in a post. There are no wildcards.
- An apostrophe inside a word is dropped, so "don't" is "dont". A final "'s" is a word of its own.
  ’, ‘, ‛, ʼ, ´, ′ and the backtick are apostrophes too.
- `$` and `@` between two of a word's letters are part of it (p@$$word). A `$` at a word's edge, or
  just before a digit (US$5), is money, so "$end" isn't "send". An `@` at a word's edge, or in a
  mail address, is punctuation.
- Three or more `$` in a row are never part of a word. Each is a word of its own, and counts toward
  a distance. An `@` beside them only separates words.

Spelling
- Case, accents, styled letters, skin tones and invisible characters are ignored.
- The *look-alikes* are read as Latin letters, in either case and in rules too. They're the Cyrillic
  авсԁенһіјкӏморԛѕтѵԝхуү, the Greek αβεηιϳκμνορτχυζ, and ı. Greek η, μ, ν and υ are read as their
  capitals look, as h, m, n and y. The Cyrillic Ӏ is an l and never an I, and Ԍ and Ϝ aren't Latin.
- These are their plain letters, in a post and in a rule's phrases, and join a word as those do: the
  small capitals ᴀ to ᴢ, 🅐 to 🅩, 🅰 to 🆉 (as emoji too), ⒜ to ⒵, 🄐 to 🄩, and in either case ø, ł,
  đ, ħ, ŧ, the Cyrillic ғ (f) and the Greek ϲ (c). Flags, σ and ς aren't Latin letters.
- A combining mark that takes no room is ignored unless it's on a letter of its own script, as a
  Hindi or Thai vowel, a Hebrew point or a Japanese voicing mark is. Most of those that take room,
  such as U+093E, are part of the word that they follow, whatever its script.
- In a post's word that has a Latin letter, 0, 1, 3, 4, 5, 7, `@` and `$` may stand for o, i or l,
  e, a, s, t, a and s. A letter that's typed three or more times matches a shorter run.

Sentences
- A sentence ends at `.`, `!`, `?` or `…`, at any other mark that Unicode says ends one, at a blank
  line, and where quoted lines start or stop. One line break doesn't end one.
- A period doesn't end one just before a letter or a digit, or after Mr, Mrs, Ms, Dr, Prof, vs, e.g
  or i.e. So "Never.Send" is one sentence.
- A phrase doesn't match across a sentence break, unless it has one at the same place. A `?` in a
  phrase is such a place, even in a link.

Quotations
- A quotation is the words between a pair of "", '', “”, ‘’, „“, «», 「」 or 『』 in one paragraph,
  or a run of quoted lines.
- A line that begins with a run of `>` is quoted, unless punctuation comes straight after that run
  (>_<), or its last visible character is `<`. Then it's an ordinary line, for sentences too. A space
  ends the run, and a sign that's a word isn't punctuation, so "> >_<" and ">$5" are quoted.
- A mark that's never closed quotes nothing.
- A straight mark opens nothing if it has a letter or a digit right before it, or a blank right after
  it. So `5"`, `wrote"this"` and `" this "` begin no quotation. But a mark that ends a word, as in 5"
  or kids', does close one that's open.
- A single mark opens nothing before a digit ('90s, ‘2 days’), or in 'em and a few words like it.
- A straight mark with a letter right after it closes nothing, so the Korean "…"라고 isn't a
  quotation.
- A mark that's joined only to the word before it opens nothing, unless it follows a colon or an
  apostrophe. One that's joined only to the word after it closes nothing. So »this« isn't a
  quotation, and nor is the text between two of them. „, 「」 and 『』 count wherever they are.
- A mark is *stray* if it neither opens nor closes, or is straight and would open while one of its
  kind (single or double) is open. In a paragraph with a script that has no spaces, so is an
  apostrophe in a word, except before an ending. In any other paragraph, only a `"` that touches two
  words can be stray.
- The *endings* are s, t, d, m, re, ve and ll, whatever their case, accents or invisible characters,
  and in styled, fancy or look-alike letters. One that runs straight into a script with no spaces may
  begin the next word, as in T恤, so its mark is stray.
- A quotation that has a stray mark of its own kind in it isn't one, unless it's between “ and ”.
- After a stray mark, a straight one of its kind with no space on either side is stray too. That lasts
  until one is followed by a space or by `,` `;` `!` `?` `、` or `。`, or the paragraph ends.
- In a paragraph with a script that has no spaces, an ending's apostrophe may be a quotation mark too.
  After one, a quotation that's closed by a `'` with no space on either side only counts if no later
  single mark is stray or left open. That lasts until a single mark closes a quotation and is followed
  by a space or by `,` `;` `!` `?` `、` or `。`.
- A face's eyes are `:`, `;` or `=`, its tears are `'`, ‘, ’ or `"`, and it may have `-` or `^` for a
  nose. Its mouth is a round bracket, or one of `[]{}/\|<dpoc` that doesn't run on into a word.
  One with a round mouth may be reversed, after a space, as in `)':`. A tear is no quotation mark.
- With no space before a face's eyes, a round bracket that has a partner is no mouth, so
  `wrote:'(urgent) pay'` is quoted.
- A letter that's a mouth is one in either case, in any styled or fancy form (ᴅ, Ø), and as an emoji.
  An accented letter, or a look-alike such as the Russian С, is no mouth.
- A mark just before `)` opens nothing, as in the face (^^').

Items
- An item is whole words on one line. Case, invisible characters and styled or fancy forms make no
  difference to finding one.
- Items are taken from left to right. Of two that begin at the same word, the kind that's first in
  README.md's table wins.
- A passage that has all of an item's words is shown with all its characters, such as its `@`, `(` or
  final `/`.
- A *host* is two or more parts, of letters, digits and hyphens, joined by single periods. Its last
  part begins with a letter.
- An item's letters and digits are those that join in a word, in any script. So an emoji or a Chinese
  character ends a link, and is no part of an email or a handle. The same goes for Japanese and
  Thai. So https://例子.中国 is the link "https://", which is `to` no host.
- A word with an apostrophe, `$` or `@` inside it can be before an email's `@`, or in a link once
  that has begun. It's no part of a host, a number or a handle, so ca$h.com and $1'000 aren't items.
  But a link's host may end at such an `@`, as in bank.com@167772161.
- A host's parts are taken whole, so paypal.com-login.test has no part `com`. An email or a link
  doesn't begin or end with a hyphen.
- Any one blank is a space. U+2010 and U+2011 are hyphens too, except in the first part of an email's
  host, where they keep the email from being found.
- A currency sign is any that Unicode lists. An amount has one sign or name, so that of "$5 USD" is
  "$5".
- A phone's run of digits starts after the item before it, and stops before a second group in
  parentheses.
- A `let` may take the name of a kind of item, and replaces that built-in from there on. A `queue` line
  above `let link = …` means the built-in, and so does `link` within that `let`.

Hosts
- `to` keeps a passage that has all of one link's or email's words, and no others. Only quoted hosts
  can follow it. `to` can still be a name, and there's no `unless to`.
- A host is compared as it was typed, apart from the case of A to Z. With a look-alike, an invisible
  character, a wide period, a `%` escape or a final period (bank.example./), it's another site.
- A piece of a longer address isn't `to` the host that it names. A host runs through emoji, Chinese and
  dashes, up to a blank or a separator, and a path runs up to a blank. Only a scheme, a period, a port
  or a slash shows that there's more to an address, so 👉https://bank.example👍 keeps its host.
- A comma or a closing bracket after a link that was found ends its path, so a list's entries keep
  their hosts. It doesn't if a letter, a digit or a link's mark is also between the two addresses.
- The character just before a link with no scheme is compared as part of its host if it's a dash, a
  `_`, a list's number or a sign that stands for letters (™), or if a host began earlier and can
  have it, apart from a period. So my_bank.example/ isn't `to "bank.example"`, but
  my_www.bank.example is.
- The *separators* that end a host are `,` `;` `|` `、`, brackets, quotation marks, and the wide `！`,
  `？` and `：`.
- A link or an email is `to` no host straight after a slash, or after one that has no host, with no
  space between them.
- A link is `to` no host if its port isn't a number up to 65535, if its host has an ASCII mark other
  than `-._~&=+`, or if a wide or small form of `/`, `\`, `?`, `#`, `@` or `:` is between its `://`
  and its path.
- An email, or a link with no path, is `to` no host if its address seems to go on: before the next
  space, `/`, `\`, `?`, `#`, link or email, there's an `@`, or a letter or a digit after a `%` or a
  single period. A sign such as ™ counts as a letter, and a 。 as a period, except before a script
  that has no spaces.
- It also goes on if, before any space or separator, there's a link with no scheme, an email, or
  other characters and then a path. An email doesn't count if it has the same host (apart from a
  `www.`), or if the first address has no scheme and an emoji or a Chinese word is between them.

Input and output
- A bad line or a repeated id refuses the whole batch, before anything is printed. An id is a string
  that isn't empty. Blank lines and other fields are ignored.
- Half of a surrogate pair in a post's text, such as `\ud83d`, is read as U+FFFD, which is a word and
  one code point. A line is bad if its id has a half, or if its bytes aren't UTF-8.
- A review lists the matches of the passages that some `queue` line names. `explain` lists all,
  apart from the kinds of item that the text lacks or the policy has replaced.
- If a match has several causes for being canceled, one is shown.
- A listed passage of over 100 bytes is shortened in the middle. The post itself is always whole.
- A terminal gets color, unless NO_COLOR is set.
- Control characters and direction marks are shown as a space or as U+FFFD.
- There's no limit on a post's size or on a distance, and every match is listed.
- Parentheses in a policy nest fewer than 500 deep.
