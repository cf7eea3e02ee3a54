import json { Json }
import server/http { Response }

// Like `http.json_of`, for a value that holds a tree.
pub fn tree<T: Json>(status: u16, value: T) -> Response {
  text = json.encode_deep(value) catch _ { panic("a tree is deeper than the limits on it allow") }
  http.json(status, text)
}
