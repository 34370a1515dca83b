#!/bin/sh
# Runs the built program on a large batch, and on posts that are made to be slow. Any of these would
# run out of time if the work or the output grew with the square of the input.
set -e
set -u

repeat() { awk -v count="$1" -v text="$2" 'BEGIN { for (i = 0; i < count; i++) printf "%s", text }'; }

# Writes standard input as the text of the only post.
save_post() { { printf '{"id": "long", "text": "'; cat; printf '"}\n'; } > posts; }

expect_line() {
  expected=$1
  shift
  timeout 60 "$PROGRAM" "$@" > out
  grep -qxF -- "$expected" out || { echo "$*: expected '$expected', but got: $(tail -n 1 out)"; exit 1; }
}

cat > rules <<'END'
let request = "send" unless inside quotation unless after "never" in the same sentence
let scam = request then "bitcoin" within 4 words
queue fraud when scam
otherwise allow
END
sed 's/ unless inside quotation//' rules > revised

awk 'BEGIN {
  for (i = 0; i < 50000; i++) {
    printf "{\"id\": \"a%d\", \"text\": \"Please s3nd me some bítcoin today.\"}\n", i
    printf "{\"id\": \"b%d\", \"text\": \"They said “send bitcoin”, so I hung up.\"}\n", i
  }
}' > posts
expect_line '100,000 posts: 50,000 fraud, 50,000 allow' review rules posts
expect_line '50,000 of 100,000 decisions changed: 50,000 allow -> fraud' compare rules revised posts

repeat 100000 'send bitcoin ' | save_post
expect_line '  scam: 100000 counted' review rules posts

{ printf '“'; repeat 100000 'send bitcoin '; printf '”'; } | save_post
expect_line '1 of 1 decision changed: 1 allow -> fraud' compare rules revised posts

repeat 100000 '“never send. bitcoin ' | save_post
expect_line '  scam: 0 counted' review rules posts

{ printf s; repeat 1000000 e; printf 'nd bitcoin'; } | save_post
expect_line '  scam: 1 counted' review rules posts

{ printf 'send bitcoin'; repeat 500000 '$@'; printf ' '; repeat 500000 '»«'; } | save_post
expect_line '  scam: 1 counted' review rules posts

{ repeat 500000 '>'; repeat 50000 '> send bitcoin <\\n> send bitcoin\\n'; } | save_post
expect_line '  scam: 50000 counted' review rules posts

{ printf 'send bitcoin'; repeat 300000 '$$@'; printf '$$$now'; } | save_post
expect_line '  scam: 1 counted' review rules posts

{ printf 'ꜱᴇɴᴅ '; repeat 300000 '🅱\\u200d'; printf 'itcoin'; } | save_post
expect_line '  scam: 1 counted' review rules posts

{ repeat 500000 '\\ud83d'; printf 'send bitcoin'; } | save_post
expect_line '    evidence  "send bitcoin" at 500000..500012' review rules posts

for row in ":'(a" "a:')" "'-" '的\\"5' "的a'b'c" ":'ᴅ " "的ɪᴛ'ꜱ" "I'M '的'的"; do
  { repeat 200000 "$row"; printf ' send bitcoin'; } | save_post
  expect_line '  scam: 1 counted' review rules posts
done

{ printf "的:'d"; repeat 500000 '\\u200d'; printf " IT'S"; repeat 500000 '\\u0301'; printf ' send bitcoin'; } |
  save_post
expect_line '  scam: 1 counted' review rules posts

{ repeat 300000 '①'; printf ' '; repeat 300000 '①'; repeat 100000 'send bitcoin ②'; } | save_post
expect_line '  scam: 100000 counted' review rules posts

cat > nested <<'END'
let two = "a" then "a" within 20 words
let four = two then two within 20 words
let eight = four then four within 20 words
queue long when eight
otherwise allow
END
repeat 1000 'a ' | save_post
expect_line '  eight: 125 counted' review nested posts

awk 'BEGIN {
  printf "let listed = \"bitcoin\""
  for (i = 0; i < 100000; i++) printf " or \"word%d\"", i
  print "\nqueue listed when at least 2 listed\notherwise allow"
}' > long-list
expect_line 'listed (line 2: at least 2 listed)' explain long-list 'bitcoin word99999'

cat > items <<'END'
let ours = link or email to "bank.example"
let item = link or email or amount or phone or handle
let ask = "send" then item within 1 word
queue ours when ours
queue ask when ask
queue item when item
otherwise allow
END

# Each of these rows is nearly an item from every one of its words.
for row in a. a- a+ 1, 1. '1 ' 1-www. a.www- a@1. _ a_ '(1)' '+1 ' ①a. "①'a."; do
  { repeat 200000 "$row"; printf ', send $5'; } | save_post
  expect_line '  ask: 1 counted' review items posts
done

repeat 50000 'send $1,000 (555) 010-4567,a@bank.example,https://bank.example/?a,@joe ' | save_post
expect_line '  ours: 100000 counted' review items posts

repeat 100000 'www.bank.example,' | save_post
expect_line '  ours: 100000 counted' review items posts

repeat 50000 'https://bank.example💰a@bank.example ' | save_post
expect_line '  ours: 100000 counted' review items posts

# Each of these is one long address, with many items in it.
for row in 'www.bank.example💰' 'a.b:1/💰https://bank.example💰' 'a.b:1/💰a@bank.example💰'; do
  repeat 100000 "$row" | save_post
  expect_line '1 post: 1 item' review items posts
done

{ printf 'https://'; repeat 300000 'send.'; printf 'bank.example'; } | save_post
expect_line '  ours: 1 counted' review items posts

awk 'BEGIN {
  printf "let listed = link to \"bank.example\""
  for (i = 0; i < 100000; i++) printf " or \"site%d.test\"", i
  print "\nqueue listed when listed\notherwise allow"
}' > many-hosts
repeat 100000 'www.site99999.test www.other.test ' | save_post
expect_line '  listed: 100000 counted' review many-hosts posts

cat > varied <<'END'
let contact = link or phone or handle
let pair = "a" or "b" then "a" or "b" within 30 words
queue spam when at least 3 different contact
queue pairs when at least 2 different pair
queue long when at least 1 different sentence
otherwise allow
END

awk 'BEGIN { for (i = 0; i < 50000; i++) printf "@a%d, (555) 01%05d, 55501%05d, ", i, i, i }' | save_post
expect_line '  contact: 150000 counted, 100000 different' review varied posts

repeat 100000 'www.cakes.test ' | save_post
expect_line '  contact: 100000 counted, 1 different' review varied posts

repeat 10000 'a b ' | save_post
expect_line '  pair: 10000 counted, 1 different' review varied posts
