let request = "send" or "pay"
  unless after "never" within 2 words in the same sentence
let scam = request then "gift card" or "bitcoin" within 3 words
queue fraud when scam
otherwise allow
