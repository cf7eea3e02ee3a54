// The callers and the requests that scenes share.
import json
import server/scenarios { Reply, TestClient, anonymous, as_user, kill, start }
import ../bodies { screen_body }
import ../rewrite { Node }

pub fn staff(name: Str) -> TestClient {
  as_user(name).with_header("authorization", "Bearer {name}-0123456789abcdef")
}

pub fn designer() -> TestClient { staff("dee") }
pub fn engineer() -> TestClient { staff("eng") }
pub fn manager() -> TestClient { staff("max") }

// `release` is written as in a path, such as "ios/4.2".
pub fn put_release(release: Str, supported: Bool = true, customers: Int = 90_000) -> Reply {
  body = json.object().put("supported", supported).put("customers", customers).finish()
  manager().put("/releases/{release}", body)
}

pub fn put_component(name: Str, body: Str) -> Reply { engineer().put("/components/{name}", body) }

pub fn put_screen(name: Str, root: Str) -> Reply {
  designer().put("/screens/{name}", screen_body(root))
}

pub fn preview(root: Str) -> Reply { designer().post("/previews", screen_body(root)) }

pub fn fetch(release: Str, name: Str) -> Reply { anonymous().get("/apps/{release}/screens/{name}") }

// The ids in the tree that this release is sent, as in `page[map eta]`.
pub fn ids_sent_to(release: Str, name: Str) -> Text {
  reply = fetch(release, name)
  expect reply.status() == 200 and not reply.contains("alternatives")
  ids_in(json.decode_strict<Node>(reply.json_at("root")))
}

fn ids_in(node: Node) -> Text {
  inside = node.children.map(child => ids_in(child)).join(" ")
  "{node.id else "?"}" + if inside.is_empty() { "" } else { "[{inside}]" }
}

pub fn is_refused(reply: Reply, status: Int, code: Str) -> Bool {
  reply.status() == status and reply.text_at("error") == code
}

pub fn crash_and_restart() {
  kill()
  start([])
}

// Sends the record at this path back as it's shown, and expects it to read the same afterwards.
pub fn check_sent_back(by: TestClient, path: Str) {
  shown = by.get(path).body
  if path.starts_with("/screens/") { expect by.post("/previews", shown).status() == 200 }
  expect by.put(path, shown).status() == 200
  expect by.get(path).body == shown

  crash_and_restart()
  expect by.get(path).body == shown
}

// Saves `padded(letters)` with as many letters as the server takes, which has to be fewer than
// `too_many`. Returns the size of the smallest body that it refused.
pub fn put_largest(by: TestClient, path: Str, too_many: Int, padded: fn(Int) -> Text) -> Int {
  expect by.put(path, padded(0)).status() == 201
  expect by.put(path, padded(too_many)).status() == 413
  var accepted = 0, refused = too_many
  while refused - accepted > 1 {
    letters = (accepted + refused) / 2
    reply = by.put(path, padded(letters))
    if reply.status() == 200 {
      accepted = letters
    } else {
      expect reply.status() == 413 and reply.text_at("error") == "too_large"
      refused = letters
    }
  }

  padded(refused).size
}
