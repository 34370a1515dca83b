# Finds requests for payments that can't be traced, but not warnings about them.

let payment = "gift card" or "gift cards" or "wire transfer" or "bitcoin"
let denial = "never" or "don't" or "do not"
let pressure = "urgent" or "right now" or "today only" or "last chance"

# The exceptions are on the verb, so that they cancel whatever is built from it.
let request = "send" or "buy" or "pay"
  unless inside quotation
  unless after denial within 4 words in the same sentence

let scam = request then payment within 4 words in the same sentence

queue urgent when at least 2 scam
queue urgent when scam and pressure
queue fraud when scam
otherwise allow
