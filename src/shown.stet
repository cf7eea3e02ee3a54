// The JSON that a tree is shown as. A record's limit in bytes and its ETag both go by this.
import error
import json { Json }

pub fn text_of<T: Json>(value: T) -> Text {
  json.encode_deep(value) catch _ { panic("a tree is deeper than the limits on it allow") }
}

// Fails unless the record, as it's shown, could be sent back in a body of `max_bytes`. Its depth
// has to be checked first.
pub fn check_size<T: Json>(record: T, max_bytes: Int) {
  size = text_of(record).size
  if size > max_bytes {
    fail error.new(
      413,
      "with its defaults this is {size} bytes, and the most is {max_bytes}",
      code: "too_large",
    )
  }
}
