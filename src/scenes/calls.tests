// The callers and the requests that scenes share.
import json
import server/scenarios { Reply, TestClient, anonymous, as_user, kill, start }
import ../bodies { screen_body }

pub fn staff(name: Str) -> TestClient {
  as_user(name).with_header("authorization", "Bearer {name}-0123456789abcdef")
}

pub fn designer() -> TestClient { staff("dee") }
pub fn engineer() -> TestClient { staff("eng") }
pub fn manager() -> TestClient { staff("max") }

// `release` is written as in a path, such as "ios/4.2".
pub fn put_release(release: Str, supported: Bool = true, customers: Int = 90_000) -> Reply {
  body = json.object().put("supported", supported).put("customers", customers).finish()
  manager().put("/releases/{release}", body)
}

pub fn put_component(name: Str, body: Str) -> Reply { engineer().put("/components/{name}", body) }

pub fn put_screen(name: Str, root: Str) -> Reply {
  designer().put("/screens/{name}", screen_body(root))
}

pub fn preview(root: Str) -> Reply { designer().post("/previews", screen_body(root)) }

pub fn fetch(release: Str, name: Str) -> Reply { anonymous().get("/apps/{release}/screens/{name}") }

pub fn is_refused(reply: Reply, status: Int, code: Str) -> Bool {
  reply.status() == status and reply.text_at("error") == code
}

pub fn crash_and_restart() {
  kill()
  start([])
}
