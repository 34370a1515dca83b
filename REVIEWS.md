# Reviews

## 2027-01-09, at edfdb0e

To see a case, run `tmp/main explain POLICY TEXT` with the policy from examples/ that it names.

### Bugs, worst first

**1. Part of a foreign address is `to` our host.** With contacts.rules:

| Text | Where the address goes |
|-|-|
| `Send $500 via evil.test:8080/www.bank.example/login` | evil.test |
| `Send $500 via 10.0.0.1/www.bank.example/login` | 10.0.0.1 |
| `Send $500 via www.我的bank.example/login` | www.我的bank.example |
| `Send $500 via https://www.bank.example💰bank.test/login` | a site under example💰bank.test |
| `Send $500 via https://www.bank.example–bank.test/login` (an en dash) | a site under example–bank.test |

- Right: nothing in these is `ours`. Rule 8 in NOTES.md says that a link is `to` a host only if it
  really goes there, and README.md says that a doubtful address is `to` no host. README.md lets such
  an address be missed, but not be trusted. Without its `:8080`, the first goes to `phishing`.
- Seen: each is `allow`, and every link that's found, such as "www.bank.example/login", is canceled
  by `unless inside ours`. So the reviewer is told that it's the bank's own. A policy that has
  `let ours = link to "bank.example"` and `queue trusted when ours` trusts the first and the third.
  `evil.io?next=https://bank.example` is `to "bank.example"` too.

**2. A crying face opens a quotation, and cancels a request.** With scams.rules:

    I lost my job :'( please send bitcoin :'(
    I lost my job :'( please send bitcoin for my kids' school
    so happy :') send bitcoin :')

- Right: `fraud`, as the first is with `:(` for its faces. Nothing here is quoted, and a sob story is
  an ordinary way to ask for money. The face `>_<` is already kept from quoting a line.
- Seen: each is `allow`, with "send bitcoin" canceled by `unless inside quotation`. The false
  quotation runs across lines and sentences, to the next face or "kids'" in the paragraph. The curly
  `:‘(` opens one too.

**3. An email is missed if the first part of its host has the hyphen U+2010 or U+2011.** With
contacts.rules, `Write to help@bank‑secure.example`.

- Right: `phishing`, with the email at 9..33, as it is with an ASCII hyphen. NOTES.md says under Items
  that "‐ and ‑ are hyphens too", and they do work in a later part of the host.
- Seen: `allow`, with no item at all. `jo@a‑b.test jo@c‑d.test` likewise counts as no contacts, and
  `bob@evil‐pay.com` is shown as the link "pay.com".

**4. A spacing combining mark from another script hides a word.** With scams.rules, `sendा bitcoin`,
which has the Hindi vowel U+093E after "send".

- Right: `fraud`, as it is with the Hindi vowel U+0947. NOTES.md says that "a combining mark is
  ignored unless it's on a letter of its own script".
- Seen: `allow`, with no match. Of 445 spacing marks (category Mc) that I tried, 419 hide the word.
  They include U+1D165 and U+302E, which are only a stroke and a dot.

### Gaps for the owner to decide
I tried each of these. They follow README.md or NOTES.md, but could hurt.
- **A trusted address that goes elsewhere.** `https://bank.example例子。中国` is `ours`, and so is the
  link in `https://bank.example,x@evil.test`. NOTES.md allows both, though its rule 8 doesn't. Only
  the second leaves a foreign item for a policy to catch.
- **An emoji joins the next word.** `1️⃣Send bitcoin`, `ℹ️Send bitcoin` and `Send bitcoin¹` are
  `allow`. Lists are often typed like the first, and README.md's list of disguises doesn't have it.
- **A denial reaches too far.** `Never mind❗ Send bitcoin` is canceled, and so is "I never lie" with
  "Send bitcoin" on the next line. Neither ❗ nor one line break ends a sentence.
- **An author can cancel their own request,** as with `>>> SEND BITCOIN`.
- **`different` counts one contact twice.** `a.test/x www.a.test/x` is 2 different, and so is
  `Call 555 010 4567. Call 555 010 4567 24/7`, where the 24 joins the phone.
- **`different` counts two things once.** The short links `bit.ly/aB bit.ly/Ab` are 1 different. So is
  `Buy and send a gift card. Send a gift card.`, though it has two separate requests in other words.
- **Missed contacts and words.** `Send $500 via evil.io` and `Send $500 to @bob@alice` have no
  contact. `$end bitcoin` and `seend bitcoin` are `allow`.
- **A wide distance is costly.** `"a" then "a" within 1000 words` on one post of 5,000 a's takes
  1.3 GB and prints 500 MB. That's 2 seconds, or 11 with `different`.

### What else I tried, and found sound
- 20,000 generated posts, each rewritten 18 ways (case, wide, fancy and look-alike letters, accents,
  invisible characters, CR LF and others), comparing queues and counts. Only bug 3 showed.
- 200,000 generated posts with odd Unicode. None panicked, and a million listed matches agreed with
  the text at their offsets.
- `different` as a name, beside `to`, counted both ways, and on a built-in that's later replaced.
- Batches that are empty, cut short or joined end to end, and lines with repeated fields, deep nesting
  or half of an emoji. Input through a pipe, and output to a full disk.
- 23 kinds of long hostile run, a 20 MB post (2 seconds, 1.8 GB), a batch of 600,000 posts (21
  seconds), 2,000 names, and 10,000 phrases with the same first word.
