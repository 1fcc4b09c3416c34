// Says why a file isn't a round's JSON, so that staff can find the mistake. std's own message is
// used as it is, except for the three kinds where it doesn't say where to look.
import json
import scan

pub type BadJson =
  | bad_byte(at: scan.Position)
  | bad_exam(exam: Text, error: json.Error)  // its value is bad, or it's named twice
  | half_surrogate(at: scan.Position)
  | other(error: json.Error)

// std writes this in place of a Map's key, to keep it out of logs. A round's only Maps are of
// exams.
const hidden_key = ".*"

// std's errors have no cause for half of a surrogate pair, so it's known only by these words. If
// they ever change, a test in tests/encoding.tests fails.
const half_surrogate_reason = "has half of a surrogate pair"

pub BadJson is Shown {
  fn text(self) -> Text {
    match self {
      :bad_byte(at) => "must be JSON in UTF-8, but has a bad byte at {line_and_column(at)}"
      :bad_exam(exam, error) => "{error}".replace(hidden_key, ".{exam}")
      :half_surrogate(at) => "{half_surrogate_reason} at {line_and_column(at)}"
      :other(error) => "{error}"
    }
  }
}

fn line_and_column(at: scan.Position) -> Text { "line {at.line}, column {at.column}" }

// `error` is what decoding `source` failed with. A bad byte comes first, wherever that error is.
pub fn BadJson.new(source: [u8], take error: json.Error) -> BadJson {
  if source.find_invalid_utf8() is some(at) { return :bad_byte(position_after(source[..at])) }

  at = error.offset else return :other(error)
  if error.logged_path().contains(hidden_key) {
    // The error's `path` has the exam, but cuts a long name short and leaves its escapes unread.
    :bad_exam(name_before(source, at), error)
  } else if "{error.reason}" == half_surrogate_reason {
    :half_surrogate(position_after(source[..at]))
  } else {
    :other(error)
  }
}

// Returns the position that follows the start of a file, as an editor counts it.
fn position_after(start: [u8]) -> scan.Position {
  text = (start.utf8() else panic("no bad byte comes earlier")).trim_prefix("\u{feff}")
  scan.position(text, text.size)
}

// Returns the name of the member whose value starts at this offset.
fn name_before(source: [u8], value_at: Size) -> Text {
  end = source[..value_at].find_last('"') else panic("a member has a name")

  // A quote inside a name comes after a backslash, and the one that opens it never does.
  var start = end - 1
  while source[start] != '"' or source[start - 1] == '\\' { start -= 1 }
  quoted = source[start..=end].utf8() else panic("the file has no bad byte")
  json.unquote(quoted) else panic("the decoder accepted this name's escapes")
}
