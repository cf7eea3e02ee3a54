// Why a well-formed request was turned down. These are sent as responses and not as `error.Error`s,
// since their messages quote the caller's own names, which don't belong in the log.
import json { Json }
import server/http { Response }

pub table Reason | status: u16 {
  invalid        | 422
  fallback_loop  | 409
  essential_lost | 409
  in_use         | 409
}

// This has the same fields as the server library's own errors.
pub data Refusal { reason: Reason, message: Text }
pub Refusal is Json { reason as "error" }

pub fn invalid(take message: Text) -> Refusal { Refusal { reason: :invalid, message } }

pub fn Refusal.response(self) -> Response { http.json(@reason.status, json.encode(self)) }
