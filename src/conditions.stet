// A record's ETag, and the conditions that a change can put on it.
import codec
import error
import json { Json }
import sha256
import server/http { Request }
import ./shown

// Takes the record as it's shown.
pub fn version_of(body: Str) -> http.Version {
  http.Version { tag: codec.hex(sha256.sha256(body)) }
}

// Fails unless the stored record meets the request's If-Match and If-None-Match. Call it inside the
// change that it guards, or another could come between them.
pub fn check<T: Json>(request: Request, stored: read T?) {
  if request.header("if-match") is none and request.header("if-none-match") is none { return }

  current = stored.map(it => version_of(shown.text_of(it)))
  if request.check_preconditions(current) is :precondition_failed {
    fail error.new(
      412,
      "what's stored doesn't meet this request's If-Match or If-None-Match",
      code: "precondition_failed",
    )
  }
}
