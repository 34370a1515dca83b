# Finds posts that steer a reader, or a reader's money, away from the bank's own addresses.

let ours = link or email to "bank.example" or "bank.test"
let foreign = link or email
  unless inside ours
  unless inside quotation

# A phrase sees through disguises and "to" doesn't, so this finds b4nk.example too.
let impostor = foreign containing "bank"

let request = "send" or "pay"
  unless inside quotation
  unless after "never" or "don't" within 4 words in the same sentence
let demand = request then amount within 2 words in the same sentence
let contact = foreign or phone or handle

queue phishing when impostor
queue fraud when demand and contact
otherwise allow
