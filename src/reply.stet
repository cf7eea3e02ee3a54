// How a tree is shown in a reply, and the checks that go by what's shown.
import codec
import error
import json { Json }
import sha256
import server/http { Request, Response }

// Like `http.json_of`, for a value that holds a tree.
pub fn tree<T: Json>(status: u16, value: T) -> Response { http.json(status, shown(value)) }

// A screen or a component, with its ETag.
pub fn record<T: Json>(status: u16, value: T) -> Response {
  body = shown(value)
  http.json(status, body).header("etag", version_of(body).etag())
}

// Fails unless the stored record meets the request's If-Match and If-None-Match. Call it inside the
// change that it guards, or another could come between them.
pub fn check_conditions<T: Json>(request: Request, stored: read T?) {
  if request.header("if-match") is none and request.header("if-none-match") is none { return }

  current = stored.map(it => version_of(shown(it)))
  if request.check_preconditions(current) is :precondition_failed {
    fail error.new(
      412,
      "what's stored doesn't meet this request's If-Match or If-None-Match",
      code: "precondition_failed",
    )
  }
}

fn version_of(body: Str) -> http.Version { http.Version { tag: codec.hex(sha256.sha256(body)) } }

// Fails unless the record, as it's shown, could be sent back in a body of `max_bytes`. Its depth
// has to be checked first.
pub fn check_size<T: Json>(record: T, max_bytes: Int) {
  size = shown(record).size
  if size > max_bytes {
    fail error.new(
      413,
      "with its defaults this is {size} bytes, and the most is {max_bytes}",
      code: "too_large",
    )
  }
}

fn shown<T: Json>(value: T) -> Text {
  json.encode_deep(value) catch _ { panic("a tree is deeper than the limits on it allow") }
}
