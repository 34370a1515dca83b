// Reads a batch of posts, which has one JSON object on each line.
import json { Json }

pub data Entry is Json { id: Id, text: Text }
type Id = Text where not it.is_empty(), "can't be empty"

pub data BadLine { line: Int, message: Text }

// A batch with one bad line is refused whole, so that no post goes unreviewed by accident.
pub fn parse(source: [u8]) -> List<Entry> {
  var entries = List<Entry>(), lines_by_id = Map<Text, Int>(), line = 0
  for row in (source.strip_prefix("\u{feff}") else source).split('\n') {
    line += 1
    if row.trim().is_empty() { continue }

    entry = json.decode_strict<Entry>(row, ignores_unknown_names: true) catch e {
      fail BadLine { line, message: "{e}" }
    }

    if lines_by_id.get(entry.id) is some(first) {
      fail BadLine { line, message: "line {first} has the same id" }
    }

    lines_by_id[entry.id] = line
    entries.push(entry)
  }

  entries
}
