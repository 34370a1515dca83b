// For tests that run the real command on a simulated machine.
import server/scenarios { CommandResult, run_command, write_file }
import ./main

// Runs the scene on a machine that has this policy in the file "rules".
pub fn with_policy(source: Str, scene: fn()) {
  scenarios.run(main.main, autostart: false, () => {
    write_file("rules", source)
    scene()
  })
}

pub fn expect_review(source: Str, input: Str, expected: Str) {
  with_policy(source, () => {
    expect run_command("review rules -", input: input) == CommandResult { stdout: expected }
  })
}

pub fn expect_explanation(source: Str, text: Str, expected: Str) {
  with_policy(source, () => {
    expect run_command("explain rules '{text}'") == CommandResult { stdout: expected }
  })
}

pub fn refusal(exit_code: u8, message: Str) -> CommandResult {
  CommandResult { exit_code, stderr: "passages: {message}\n" }
}

pub const trusting_rules = """
  let ours = link or email to "bank.example" or "bank.test"
  queue trusted when ours
  otherwise allow
  """

pub const transfer_rules = """
  let request = "转账" or "send bitcoin" unless inside quotation
  queue fraud when request
  otherwise allow
  """

pub const payment_rules = """
  let payment = "gift card" or "bitcoin" or "cash"
  let request = "send" or "buy"
    unless inside quotation
    unless after "never" within 4 words in the same sentence
  let scam = request then payment within 4 words in the same sentence
  queue fraud when scam
  queue spam when phone
  otherwise allow
  """

pub const sample_posts = """
  \{"id": "mixed", "text": "Néver send a gift card. Buy, send a Ｇ1ft card now", "likes": 3}

  \{"id": "quoted", "text": "He said “buy a gift card”"}
  """
