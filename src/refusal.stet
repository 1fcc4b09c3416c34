// Words the refusal of a file that isn't a round's JSON, so that staff can find the mistake.
import json

pub data Refusal { message: Text }

pub Refusal is Shown {
  fn text(self) -> Text { @message }
}

// `error` is what decoding `source` failed with.
pub fn Refusal.new(source: [u8], error: json.Error) -> Refusal {
  // The error's text has * for a Map's key, which here is an exam. Its `path` won't do either,
  // since that cuts a long name short and leaves escapes as they were written.
  if error.logged_path().contains(".*") and error.offset is some(value_at) {
    return Refusal { message: "{error}".replace(".*", ".{name_before(source, value_at)}") }
  }

  Refusal { message: "{error}" }
}

// Returns the name of the member whose value starts at this offset.
fn name_before(source: [u8], value_at: Size) -> Text {
  end = source[..value_at].find_last('"') else panic("a member has a name")

  // A quote inside a name comes after a backslash, and the one that opens it never does.
  var start = end - 1
  while source[start] != '"' or source[start - 1] == '\\' { start -= 1 }
  quoted = source[start..=end].utf8() else panic("the name has been read")
  json.unquote(quoted) else panic("the name has been read")
}
