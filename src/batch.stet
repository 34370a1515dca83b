// Reads a batch of posts, which has one JSON object on each line.
import json { Json }

pub data Entry is Json { id: Id, text: Text }
type Id = Text where not it.is_empty(), "can't be empty"

pub data BadLine { line: Int, message: Text }

// A batch with one bad line is refused whole, so that no post goes unreviewed by accident.
pub fn parse(source: [u8]) -> List<Entry> {
  var entries = List<Entry>(), lines_by_id = Map<Text, Int>(), line = 0
  for row in (source.strip_prefix("\u{feff}") else source).split('\n') {
    line += 1
    if row.trim().is_empty() { continue }

    entry = decode_entry(row) catch e { fail BadLine { line, message: "{e}" } }
    if lines_by_id.get(entry.id) is some(first) {
      fail BadLine { line, message: "line {first} has the same id" }
    }

    lines_by_id[entry.id] = line
    entries.push(entry)
  }

  entries
}

// An entry whose text is left as it was written.
data RawEntry is Json { id: Id, text: json.RawJson }

// An export that cuts an emoji in two leaves half of a surrogate pair. A text may have one, which
// `json.decode` reads as U+FFFD, but the rest of its line is checked as strictly as any other.
fn decode_entry(row: [u8]) -> Entry {
  if not json.has_lone_surrogate(row) {
    return json.decode_strict<Entry>(row, ignores_unknown_names: true)
  }

  _ = json.decode_strict<RawEntry>(row, ignores_unknown_names: true)
  json.decode<Entry>(row)
}
