// The command line. This is the only module that reads files.
import cli
import io
import scan
import system
import ./batch { BadLine, Entry }
import ./commands
import ./policy { Policy }
import ./tokens { Mistake }

// Applies moderation rules to posts, and shows the passages behind each decision.
data Options { command: Command }

type Command =
  // choose each post's queue, and show why
  | review(policy: cli.File, posts: cli.FileOrDash)
  // list the decisions that a revised policy changes
  | compare(before: cli.File, after: cli.File, posts: cli.FileOrDash)
  // show what every named passage finds in one text
  | explain(policy: cli.File, text: Text)

Options is cli.Cli { command as "COMMAND" }

// Each holds the message for the user.
type Failure = invalid(Text) | unreadable(Text)

fn read_policy(file: cli.File) -> Policy {
  contents = io.read_text(file.path()) catch e { fail Failure.unreadable("{e}") }
  source = contents.trim_prefix("\u{feff}")
  policy.parse(source) catch Mistake(mistake) {
    at = scan.position(source, mistake.offset)
    fail Failure.invalid("{file.text()}:{at.line}:{at.column}: {mistake.message}")
  }
}

fn read_posts(file: cli.FileOrDash) -> List<Entry> {
  source = io.reader_or_stdin(file.path()).read_all() catch e { fail Failure.unreadable("{e}") }
  batch.parse(source) catch BadLine(bad) {
    fail Failure.invalid("{file.text()}:{bad.line}: {bad.message}")
  }
}

fn wants_color() -> Bool {
  Terminal.is_terminal(:output) and (Env.get("NO_COLOR")?.is_empty() else true)
}

fn run(options: Options) {
  has_color = wants_color()
  match options.command {
    :review(policy_file, posts_file) => {
      rules = read_policy(policy_file)
      entries = read_posts(posts_file)
      io.with_stdout(add => commands.review_all(rules, entries, has_color, add))
    }
    :compare(before_file, after_file, posts_file) => {
      before = read_policy(before_file)
      after = read_policy(after_file)
      entries = read_posts(posts_file)
      io.with_stdout(add => commands.compare(before, after, entries, has_color, add))
    }
    :explain(policy_file, text) => {
      rules = read_policy(policy_file)
      io.with_stdout(add => add(commands.explain(rules, text, has_color)))
    }
  }
}

fn report_error(exit_code: u8, message: Str) -> u8 {
  io.report(exit_code, "passages: {system.unquoted_line(message)}")
}

pub fn main() -> u8 {
  options = cli.read<Options>("passages") catch e { return cli.report(e) }
  run(options) catch failure {
    return match failure {
      Failure(:invalid(message)) => report_error(1, message)
      Failure(:unreadable(message)) => report_error(2, message)
      io.Error(e) => report_error(3, "the output is incomplete: {e}")
    }
  }

  0
}
