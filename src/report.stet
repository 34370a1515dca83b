// Writes reviews for people to read.
import ./evidence { Exhibit, Group }
import ./policy { Policy }
import ./post { Post }
import ./review { Review }
import ./span { Span }

// Says which queue was chosen, and by which rule.
pub fn decision(policy: Policy, review: Review) -> Text {
  chosen = review.rule else return "{review.queue} (no rule was met)"
  rule = policy.rules[chosen]
  thresholds = rule.thresholds.map(threshold => {
    name = policy.passages[threshold.passage].name
    if threshold.is_different { return "at least {threshold.at_least} different {name}" }
    if threshold.at_least == 1 { name } else { "at least {threshold.at_least} {name}" }
  })

  "{review.queue} (line {rule.line}: {thresholds.join(" and ")})"
}

// Lists each match, with its place in the post and the reason if it was canceled.
pub fn details(policy: Policy, post: Post, groups: [Group]) -> Text {
  var output = ""
  for group in groups {
    different = if group.different_count is some(count) { ", {count} different" } else { "" }
    output.add("  {group.name}: {group.count} counted{different}\n")
    for exhibit in group.exhibits { output.add(describe(policy, post, exhibit)) }
  }

  output
}

fn describe(policy: Policy, post: Post, exhibit: Exhibit) -> Text {
  headline = "    {exhibit.role.name.pad_end(8)}  {cite(post, exhibit.span)}\n"
  cause = exhibit.cause else return headline
  exception = policy.search.exceptions[cause.exception]
  through = if cause.target == exhibit.span { "" } else { ", through {cite(post, cause.target)}" }
  headline
    + "              by {cite(post, cause.by)}{through}\n"
    + "              line {exception.line}: {excerpt(exception.wording)}\n"
}

fn cite(post: Post, span: Span) -> Text {
  (start, end) = post.offsets(span)
  "\"{excerpt(post.typed(span))}\" at {start.character}..{end.character}"
}

// One long quotation may cancel thousands of matches, and would be printed whole for each.
fn excerpt(text: Str) -> Text {
  if text.size <= 100 { return printable(text) }
  "{printable(text.first_bytes(50))} […] {printable(text.last_bytes(30))}"
}

// Puts text on one line, with nothing in it that a terminal would act on.
pub fn printable(text: Str) -> Text {
  var safe = ""
  for character in text.chars {
    safe.push_char(match character {
      _ if not character.is_unsafe_to_print() => character
      _ if character.is_space() => ' '
      else => '\u{fffd}'
    })
  }

  safe
}

// Writes a line such as "3 posts: 2 allow, 1 fraud".
pub fn tally(heading: Str, counts: Map<Text, Int>) -> Text {
  if counts.is_empty() { return "{heading}\n" }
  "{heading}: {counts.map((name, count) => "{count.with_commas()} {name}").join(", ")}\n"
}
