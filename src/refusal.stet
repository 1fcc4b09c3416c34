// Words the refusal of a file that isn't a round's JSON, so that staff can find the mistake.
import json
import scan

pub data Refusal { message: Text }

pub Refusal is Shown {
  fn text(self) -> Text { @message }
}

// `error` is what decoding `source` failed with.
pub fn Refusal.new(source: [u8], error: json.Error) -> Refusal {
  Refusal { message: message_for(source, error) }
}

fn message_for(source: [u8], error: json.Error) -> Text {
  if source.find_invalid_utf8() is some(bad_at) {
    return "must be JSON in UTF-8, but has a bad byte at {position_after(source[..bad_at])}"
  }

  at = error.offset else return "{error}"

  // The error's text has * for a Map's key, which here is an exam. Its `path` won't do either,
  // since that cuts a long name short and leaves escapes as they were written.
  if error.logged_path().contains(".*") {
    return "{error}".replace(".*", ".{name_before(source, at)}")
  }

  if "{error.reason}" == "has half of a surrogate pair" {
    return "{error.reason} at {position_after(source[..at])}"
  }

  "{error}"
}

// Returns the line and column that follow the start of a file, as an editor counts them.
fn position_after(start: [u8]) -> Text {
  text = (start.utf8() else panic("no bad byte comes earlier")).trim_prefix("\u{feff}")
  position = scan.position(text, text.size)
  "line {position.line}, column {position.column}"
}

// Returns the name of the member whose value starts at this offset.
fn name_before(source: [u8], value_at: Size) -> Text {
  end = source[..value_at].find_last('"') else panic("a member has a name")

  // A quote inside a name comes after a backslash, and the one that opens it never does.
  var start = end - 1
  while source[start] != '"' or source[start - 1] == '\\' { start -= 1 }
  quoted = source[start..=end].utf8() else panic("the name has been read")
  json.unquote(quoted) else panic("the name has been read")
}
