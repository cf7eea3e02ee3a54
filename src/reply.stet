// How a tree is shown in a reply.
import error
import json { Json }
import server/http { Response }

// Like `http.json_of`, for a value that holds a tree.
pub fn tree<T: Json>(status: u16, value: T) -> Response { http.json(status, shown(value)) }

// Fails unless the record, as it's shown, could be sent back in a body of `max_bytes`. Its depth
// has to be checked first.
pub fn check_size<T: Json>(record: T, max_bytes: Int) {
  size = shown(record).size
  if size > max_bytes {
    fail error.new(
      413,
      "with its defaults this is {size} bytes, and the most is {max_bytes}",
      code: "too_large",
    )
  }
}

fn shown<T: Json>(value: T) -> Text {
  json.encode_deep(value) catch _ { panic("a tree is deeper than the limits on it allow") }
}
