# A revision of scams.rules: "don't forget" is no denial, and "ask you to" reports a scam.

let payment = "gift card" or "gift cards" or "wire transfer" or "bitcoin"
let denial = "never" or "don't" or "do not"
  unless before "forget" or "wait" or "hesitate" within 0 words
let pressure = "urgent" or "right now" or "today only" or "last chance"

# The exceptions are on the verb, so that they cancel whatever is built from it.
let request = "send" or "buy" or "pay"
  unless inside quotation
  unless after denial within 4 words in the same sentence
  unless after "ask you to" or "asked me to" within 0 words

let scam = request then payment within 4 words in the same sentence

queue urgent when at least 2 scam
queue urgent when scam and pressure
queue fraud when scam
otherwise allow
