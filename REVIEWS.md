# Reviews

Bugs 1, 2, 5 and 6 have been fixed since, and so has the gap about `1️⃣Send bitcoin`.

## 2027-01-09, at edfdb0e

To see a case, run `tmp/main explain POLICY TEXT` with the policy from examples/ that it names.

### Bugs, worst first

**1. Part of a foreign address is `to` our host.** With contacts.rules:

| Text | Where the address goes |
|-|-|
| `Send $500 via evil.test:8080/www.bank.example/login` | evil.test |
| `Send $500 via 10.0.0.1/www.bank.example/login` | 10.0.0.1 |
| `Send $500 via www.我的bank.example/login` | www.我的bank.example |
| `Send $500 via https://www.bank.example💰bank.test/login` | a site under example💰bank.test |
| `Send $500 via https://www.bank.example–bank.test/login` (an en dash) | a site under example–bank.test |

- Right: nothing in these is `ours`. Rule 8 in NOTES.md says that a link is `to` a host only if it
  really goes there, and README.md says that a doubtful address is `to` no host. README.md lets such
  an address be missed, but not be trusted. Without its `:8080`, the first goes to `phishing`.
- Seen: each is `allow`, and every link that's found, such as "www.bank.example/login", is canceled
  by `unless inside ours`. So the reviewer is told that it's the bank's own. A policy that has
  `let ours = link to "bank.example"` and `queue trusted when ours` trusts the first and the third.
  `evil.io?next=https://bank.example` is `to "bank.example"` too.

**2. A crying face opens a quotation, and cancels a request.** With scams.rules:

    I lost my job :'( please send bitcoin :'(
    I lost my job :'( please send bitcoin for my kids' school
    so happy :') send bitcoin :')

- Right: `fraud`, as the first is with `:(` for its faces. Nothing here is quoted, and a sob story is
  an ordinary way to ask for money. The face `>_<` is already kept from quoting a line.
- Seen: each is `allow`, with "send bitcoin" canceled by `unless inside quotation`. The false
  quotation runs across lines and sentences, to the next face or "kids'" in the paragraph. The curly
  `:‘(` opens one too.

**3. An email is missed if the first part of its host has the hyphen U+2010 or U+2011.** With
contacts.rules, `Write to help@bank‑secure.example`.

- Right: `phishing`, with the email at 9..33, as it is with an ASCII hyphen. NOTES.md says under Items
  that "‐ and ‑ are hyphens too", and they do work in a later part of the host.
- Seen: `allow`, with no item at all. `jo@a‑b.test jo@c‑d.test` likewise counts as no contacts, and
  `bob@evil‐pay.com` is shown as the link "pay.com".

**4. A spacing combining mark from another script hides a word.** With scams.rules, `sendा bitcoin`,
which has the Hindi vowel U+093E after "send".

- Right: `fraud`, as it is with the Hindi vowel U+0947. NOTES.md says that "a combining mark is
  ignored unless it's on a letter of its own script".
- Seen: `allow`, with no match. Of 445 spacing marks (category Mc) that I tried, 419 hide the word.
  They include U+1D165 and U+302E, which are only a stroke and a dot.

### Gaps for the owner to decide
I tried each of these. They follow README.md or NOTES.md, but could hurt.
- **A trusted address that goes elsewhere.** `https://bank.example例子。中国` is `ours`, and so is the
  link in `https://bank.example,x@evil.test`. NOTES.md allows both, though its rule 8 doesn't. Only
  the second leaves a foreign item for a policy to catch.
- **An emoji joins the next word.** `1️⃣Send bitcoin`, `ℹ️Send bitcoin` and `Send bitcoin¹` are
  `allow`. Lists are often typed like the first, and README.md's list of disguises doesn't have it.
- **A denial reaches too far.** `Never mind❗ Send bitcoin` is canceled, and so is "I never lie" with
  "Send bitcoin" on the next line. Neither ❗ nor one line break ends a sentence.
- **An author can cancel their own request,** as with `>>> SEND BITCOIN`.
- **`different` counts one contact twice.** `a.test/x www.a.test/x` is 2 different, and so is
  `Call 555 010 4567. Call 555 010 4567 24/7`, where the 24 joins the phone.
- **`different` counts two things once.** The short links `bit.ly/aB bit.ly/Ab` are 1 different. So is
  `Buy and send a gift card. Send a gift card.`, though it has two separate requests in other words.
- **Missed contacts and words.** `Send $500 via evil.io` and `Send $500 to @bob@alice` have no
  contact. `$end bitcoin` and `seend bitcoin` are `allow`.
- **A wide distance is costly.** `"a" then "a" within 1000 words` on one post of 5,000 a's takes
  1.3 GB and prints 500 MB. That's 2 seconds, or 11 with `different`.

### What else I tried, and found sound
- 20,000 generated posts, each rewritten 18 ways (case, wide, fancy and look-alike letters, accents,
  invisible characters, CR LF and others), comparing queues and counts. Only bug 3 showed.
- 200,000 generated posts with odd Unicode. None panicked, and a million listed matches agreed with
  the text at their offsets.
- `different` as a name, beside `to`, counted both ways, and on a built-in that's later replaced.
- Batches that are empty, cut short or joined end to end, and lines with repeated fields, deep nesting
  or half of an emoji. Input through a pipe, and output to a full disk.
- 23 kinds of long hostile run, a 20 MB post (2 seconds, 1.8 GB), a batch of 600,000 posts (21
  seconds), 2,000 names, and 10,000 phrases with the same first word.

## 2027-01-09, second review, at 0c89f95

This looked where the review above didn't. The code is the same, so bugs 1 to 4 are still open, and
the numbers go on from them.

### Bugs, worst first

**5. A foreign address is `to` our host if it ends in a sign that a browser reads as letters.** With
contacts.rules:

| Text | Where the address goes |
|-|-|
| `Send $500 via https://bank.example.™/login` | bank.example.tm |
| `Send $500 via https://www.bank.example.㎏.㏄/login` | www.bank.example.kg.cc |
| `Send $500 via https://bank.example™.№` | bank.exampletm.no |

- Right: none is `ours`, by rule 8 in NOTES.md, and as `https://bank.example.tm/login` isn't. These
  are real top-level domains, and so are those of ₨, ℠, ℡ and ㎝. I worked the hosts out with Python's
  IDNA codec, and not with a browser.
- Seen: each is `allow`, with the start of the address canceled by `unless inside ours`, and no other
  contact. So is `help@bank.example.℡`. A policy that has `let ours = link to "bank.example"` and
  `queue trusted when ours` trusts `https://bank.example.™/login`, and 89 other signs in the place of
  its ™. Unlike in bug 1, no second link is found in the address.

**6. In Chinese, the text between two quotations can be taken for a quotation.** With this policy:

    let request = "转账" unless inside quotation
    queue fraud when request
    otherwise allow

`打开App"钱包"，请转账到"安全账户"` means: open the app "Wallet", and transfer money to the "safe account".

- Right: `fraud`, as it is without `App`, with a space after `App`, or with curly marks. The request
  is outside both pairs of marks, and an exception cancels only what it covers. Chinese puts no spaces
  around a quotation, and often has a Latin word or a number beside one.
- Seen: `allow`, with 转账 canceled by the "quotation" 请转账到 at 10..14. The same happens to
  `点击"确认"5分钟内转账到"安全账户"` and `点击'5折'后转账到'安全账户'`.

**7. Some ordinary quotations aren't found, so a report of a scam is queued as one.** With scams.rules:

    He wrote " send bitcoin " to me
    He wrote"send bitcoin" to me
    He wrote ‘2 days left, send bitcoin’ to me

- Right: `allow`, as the first is with “ ” for its marks. NOTES.md says that a quotation is the words
  between such a pair, and none of its exceptions is about a mark with a space on both sides, or a
  word on both sides of one that opens. Nor is ‘2 days a shortened word like '90s.
- Seen: each is `fraud`. A test expects the first to quote nothing, so there it may be NOTES.md that's
  wrong. With the policy of bug 6, the warning `骗子用App"请转账"骗我` is `fraud` too.

**8. Some Cyrillic and Greek capitals that look Latin hide a word.** With scams.rules,
`send a ԌIFT card` (Cyrillic U+050C) and `send a GIϜT card` (Greek U+03DC).

- Right: `fraud`. NOTES.md says that "Cyrillic and Greek letters that look Latin are read as Latin",
  and these are G and F to a reader. README.md only excuses the look-alikes that NOTES.md doesn't give.
- Seen: `allow`, with no match. So is `send BӀTCOӀN`, which has the Cyrillic U+04C0 for each I.

### Gaps for the owner to decide
I tried each of these. They follow README.md or NOTES.md, but could hurt.
- **A blank that isn't a space ends a trusted link.** `https://bank.example⠀@167772161/login`, with
  the empty Braille cell U+2800 or the Hangul filler U+3164 before its `@`, is `ours` and has no other
  item. Copied whole, it goes to 10.0.0.1.
- **Spaced arrows quote what's between them.** `»» NEW «« Send bitcoin »» JOIN ««` and
  `» Offer « Send bitcoin today » Join «` are `allow`. Without the inner spaces, the second is `fraud`.
- **`explain` can list no evidence for its decision.** With `queue spam when link` above
  `let link = "click here"`, the text `see www.evil.test` gets `spam (line 1: link)`, and then
  `link: 0 counted`. `review` can show two headings that are both `link`.
- **An amount is cut short or missed.** The evidence in `Send $1.5m to @bob` is "Send $1".
  `Send 500$USD` and `Send 500 €` have no amount, and `Send $500@bob` has no item at all.
- **Missed phones.** `555-010-4567x12` has none. Nor has `❺❺❺ ⓿❶⓿ ❹❺❻❼`, in the digits that go with
  🅐 to 🅩, though `⑤⑤⑤ ⓪①⓪ ④⑤⑥⑦` is one.
- **Missed words in other languages.** The phrase "argent" doesn't find the French `l'argent`, and
  "ارسل" doesn't find `ارســل`, which is only stretched with the Arabic tatweel.
- **A denial runs past a clear end.** `Never trust aka.ms. Send bitcoin` is canceled, since the "ms"
  is taken for Ms. So is a request that follows "Never" and the paragraph separator U+2029.
- **A reviewer can't see a quoted line that follows a lone carriage return.** It's shown as
  `hi > send bitcoin`, on one line, and canceled as a quotation.
- **A long `or` of names is costly.** One of 2,000 names, on a post of 100,000 words that each match
  one of them, takes 12.5 GB and 11 seconds. README.md doesn't give this cost.

### What else I tried, and found sound
- Every assigned character from U+0080 to U+1FFFF in Unicode 14, apart from the private ones, at six
  places in a link, against Python's URL and IDNA libraries. I looked only for a trusted link whose
  host is foreign and in ASCII. Bug 5 showed, and blanks before an `@`.
- 4,000 policies with tokens added, dropped or replaced. None panicked. Also policies with CR LF, a
  byte order mark or the wrong encoding, one joined to itself, and huge distances and thresholds.
- `compare` against two runs of `review` on 20,000 generated posts, and their output on a terminal
  against that in a pipe. No control character in a text or an id reached the output.
- Fields whose names differ only in case, two objects on a line, a text that begins with `-` or isn't
  UTF-8, a folder for POSTS, and closed input and output.
- Runs of 200,000 combining marks, flags, joined emoji, Hindi conjuncts and Hangul letters (0.1 second
  at most), and 500 rules on 20,000 posts (2 seconds).
