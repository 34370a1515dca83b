import url
import ./post { Post }

// Returns where a text's first item goes.
fn host_of(text: Str) -> Text? { Post(text).items[0].host }

fn expect_host(host: Text?, texts: [Str]) {
  for text in texts { expect (text, host_of(text)) == (text, host) }
}

test "a link goes to the host that a browser would visit" {
  expect_host("bank.example", [
    "https://bank.example",
    "HTTP://BANK.Example:8080/a",
    "https://bank.example:/",
    "https:///bank.example",
    "bank.example/@evil.test",
    "https://bank.example?@evil.test",
    "https://bank.example#@evil.test",
    `https://bank.example\@evil.test`,
    "https://evil.test:80@bank.example",
    "https://a@evil.test@bank.example",
    "bank.example/?u=https://evil.test",
  ])
  expect_host("evil.test", [
    "https://bank.example:80@evil.test/bank.example",
    "https://bank.example%2f@evil.test",
    "https://bank.example'x@evil.test",
    "https://evil.test/@bank.example",
    "https://evil.test?.bank.example",
    "https://evil.test#.bank.example",
    `https://evil.test\.bank.example`,
    "www.bank.example:80@evil.test",
  ])
}

test "an email goes to the host after its @" {
  expect_host("evil.test", ["a@EVIL.test", "www.bank.example@evil.test/a", "a@b@evil.test"])
}

expect Post("$5 @joe 555-010-4567").items.map(item => item.host) == [none, none, none]

test "only a host is read exactly, and only its capitals A to Z are changed" {
  for host in [
    "b4nk.example",
    "ʙᴀɴᴋ.example",
    "bАnk.example",
    "bÄnk.example",
    "ban\u{212a}.example",
    "bank．example",
    "ba\u{200b}nk.example",
    "\u{200b}bank.example",
  ] {
    expect_host(host, ["https://{host}/a"[..], "a@{host}"[..]])
  }

  expect host_of("https://bank.example./") == "bank.example."
  expect_host("bank.example", ["🅷🆃🆃🅿🆂：\u{ff0f}/bank.example/🅰", "ʙᴏʙ＠bank.example"])
}

test "a link that begins in the middle of a name doesn't go to the rest of it" {
  expect host_of("my_bank.example/") == "_bank.example"
  expect host_of("my-www.bank.example") == "-www.bank.example"
  expect host_of("-https://bank.example") == "bank.example"
}

test "a link that a browser would refuse, or that a reader would misread, has no host" {
  expect_host(none, [
    "https://",
    "https://a@/",
    "https://bank.example:evil.test",
    "https://bank.example:65536",
    "https://bank.example:+80",
    "https://evil.test:.bank.example",
    "https://evil.test%2f.bank.example",
    "https://evil.test\u{0}.bank.example",
  ])
  for mark in "\u{ff0f}？＃＠：﹖﹟﹫﹕".chars {
    expect_host(none, [
      "https://evil.test{mark}.bank.example"[..],
      "https://bank.example{mark}a@evil.test"[..],
    ])
  }

  expect host_of("https://bank.example:65535") == "bank.example"
}

// This letter joins the next character, whatever it is, so the item runs on through it.
test "a mark that's hidden behind a letter still ends a host" {
  expect_host("evil.test\u{d4e}", [
    "https://evil.test\u{d4e}/.bank.example",
    "https://evil.test\u{d4e}\\@bank.example",
  ])
  expect_host(none, ["https://evil.test\u{d4e} .bank.example", "a@evil.test\u{d4e}>.bank.example"])
}

test "an address that goes on after its item has no host" {
  start = each("https://bank.example", "a@bank.example")
  for rest in [
    "!@evil.test",
    "$@evil.com",
    ",x@167772161",
    "*\u{ff0f}@1",
    "。evil.test",
    ".中国",
    "中.evil.test",
    "💰.evil.test",
    "💰%2eevil%2etest",
    "(.evil.test",
  ] {
    expect (rest, host_of(start + rest)) == (rest, none)
  }
}

test "an email that's only the start of an address has no host" {
  expect_host(none, [
    "a@bank.example@evil.test", "a@bank.example_x.evil.test", "a@bank.example.x'y.test",
  ])
}

test "what ordinarily follows an address leaves its host alone" {
  start = each("https://bank.example", "a@bank.example")
  for rest in [
    ".", ". Bye", "...", "!", "?", ").", "'s", "”", ", @joe", "\n.a", "💰", "。谢谢", "谢谢",
    ",www.evil.test", ";b@evil.test", "/a!@evil.test",
  ] {
    expect (rest, host_of(start + rest)) == (rest, "bank.example")
  }
}

expect host_of("a@bank.example...thanks") == "bank.example"

// The URL library knows nothing of words or items, so it shares none of this program's beliefs.
test "a link never hides another host from the URL library, whatever is between its hosts" {
  (first, second) = each(("bank.example", "evil.test"), ("evil.test", "bank.example"))
  bits = "|a|80|.|-|_|@|:|/|?|#|%2f|!|,|$|'|=|+".split('|').list()
  for one in bits {
    for two in bits {
      for three in bits {
        text = "https://{first}{one}{two}{three}{second}/"
        post = Post(text)
        visited = url.parse(text)?.raw_host else continue
        host = post.items[0].host else continue
        if post.items[0].end.byte == text.size {
          expect (text, host) == (text, visited)
        } else if visited == second or visited.ends_with(".{second}") {
          // The link was cut short, so the host that's visited has to be an item of its own.
          expect post.items[1..].any(item => item.host is some(later) and later.ends_with(second))
        }
      }
    }
  }
}
