// The replies that hold a tree.
import json { Json }
import server/http { Response }
import ./conditions
import ./shown

// Like `http.json_of`, for a value that holds a tree.
pub fn tree<T: Json>(status: u16, value: T) -> Response { http.json(status, shown.text_of(value)) }

// A screen or a component, with its ETag.
pub fn record<T: Json>(status: u16, value: T) -> Response {
  body = shown.text_of(value)
  http.json(status, body).header("etag", conditions.version_of(body).etag())
}
