#!/bin/sh
# Tests the output and exit codes of the built program, $PROGRAM. It runs in an empty folder.
set -e
set -u

# Runs a command, saves what it prints in the files out and err, and checks its exit code.
expect_exit() {
  expected_code=$1
  shift
  code=0
  "$@" > out 2> err || code=$?
  if [ "$code" != "$expected_code" ]; then
    echo "$*: expected exit code $expected_code, but got $code: $(cat err)"
    exit 1
  fi
}

expect_text() {
  grep -qF -- "$2" "$1" || { echo "expected '$2' in $1, but got: $(cat "$1")"; exit 1; }
}

cat > rules <<'END'
let scam = "send" then "gift card" within 2 words unless after "never" within 1 word
queue fraud when scam
otherwise allow
END
cat > posts <<'END'
{"id": "ask", "text": "Send a gift card"}
{"id": "warning", "text": "Never send a gift card"}
END

expect_exit 0 "$PROGRAM" review rules posts
expect_text out 'evidence  "Send a gift card" at 0..16'
expect_text out '2 posts: 1 fraud, 1 allow'

expect_exit 1 "$PROGRAM" review posts posts
expect_text err 'posts:1:1:'

expect_exit 2 "$PROGRAM" review rules missing
expect_text err 'no such file or folder'

if [ -w /dev/full ]; then
  expect_exit 3 sh -c '"$PROGRAM" review rules posts > /dev/full'
  expect_text err 'the output is incomplete'
fi

expect_exit 0 "$PROGRAM" --help
expect_text out usage
