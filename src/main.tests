// These tests run the real server on a simulated network, disk and clock.
import json
import tasks
import server/access_test { Customer }
import server/request_search
import server/scenarios { Reply, TestClient, anonymous, kill, power_loss, start }
import ./bodies {
  alias_of, alternatives_field, children_field, essential, essential_map, known_from, label_of,
  marker, page_of, part_of, properties_field, property_known_from, screen_body,
}
import ./release { RecordedRelease, Standing }
import ./samples
import ./scenes/calls {
  check_sent_back, designer, engineer, fetch, ids_sent_to, is_refused, manager, preview,
  put_component, put_largest, put_release, put_screen, staff,
}
import ./scenes/worlds { with_basics }

pub fn with_server(scene: fn()) {
  tokens = [
    "DESIGNER_TOKENS=dee:dee-0123456789abcdef",
    "ENGINEER_TOKENS=eng:eng-0123456789abcdef",
    "MANAGER_TOKENS=max:max-0123456789abcdef",
  ]
  scenarios.run(main, settings: tokens, scene)
}

fn register_samples() {
  for (name, definition) in samples.definitions {
    expect put_component(name, definition).status() == 201
  }
}

fn if_new(by: TestClient) -> TestClient { by.with_header("if-none-match", "*") }
fn if_still(by: TestClient, tag: Str) -> TestClient { by.with_header("if-match", tag) }
fn tag_of(reply: Reply) -> Text { reply.header("etag") }
fn is_unmet(reply: Reply) -> Bool { is_refused(reply, 412, "precondition_failed") }

// A screen of one Label.
fn saying(text: Str) -> Text { screen_body(label_of("hi", text: text)) }

test "a designer can save on condition that a colleague hasn't" with scenarios {
  with_basics(["1.0", "2.0"], () => {
    path = "/screens/hi"
    created = if_new(designer()).put(path, saying("Hi"))
    expect created.status() == 201
    expect is_unmet(if_new(designer()).put(path, saying("Hello")))

    first = tag_of(created)
    expect tag_of(designer().get(path)) == first
    expect designer().put("/screens/other", saying("Bye")).status() == 201
    expect tag_of(designer().get(path)) == first
    kill()
    start([])
    expect tag_of(designer().get(path)) == first

    changed = if_still(designer(), first).put(path, saying("Hello"))
    second = tag_of(changed)
    expect changed.status() == 200 and second != first
    expect is_unmet(if_still(designer(), first).put(path, saying("Hey")))
    expect is_unmet(if_still(designer(), first).delete(path))
    expect if_still(engineer(), first).put(path, saying("Hey")).status() == 403
    expect designer().get(path).body == changed.body

    expect if_still(designer(), second).delete(path).status() == 204
    for tag in [second, "*"] {
      expect is_unmet(if_still(designer(), tag).put(path, saying("Hey")))
      expect if_still(designer(), tag).delete(path).status() == 404
    }
  })
}

test "of eight engineers who change what they all read, only one is saved" with scenarios {
  with_basics(["1.0", "2.0"], () => {
    path = "/components/Label"
    replies = simulate(only: [], () => {
      seen = tasks.map_index(8, _ => engineer().get(path))
      tasks.map_index(8, i => {
        if_still(engineer(), tag_of(seen[i])).put(path, seen[i].body.replace("2.0.0", "3.{i}"))
      })
    })

    [saved] =
      replies.filter(it => not is_unmet(it)) else panic("not just one got past its condition")
    shown = engineer().get(path)
    expect saved.status() == 200 and shown.body == saved.body and tag_of(shown) == tag_of(saved)

    column = engineer().get("/components/Column").body
    expect is_unmet(if_new(engineer()).put("/components/Column", column))
  })
}

test "a condition is checked before the rules on a change, and a repeat gets the first reply"
    with scenarios {
  with_basics(["1.0", "2.0"], () => {
    once = if_new(designer()).with_header("idempotency-key", "first-save-of-hi")
    replies = List.filled_by(2, _ => once.put("/screens/hi", saying("Hi")))
    expect replies.all(it => it.status() == 201 and tag_of(it) == tag_of(replies[0]))

    unregistered = saying("Hi").replace("Label", "Video")
    expect is_unmet(if_new(designer()).put("/screens/hi", unregistered))
    expect if_still(designer(), "*").put("/screens/hi", unregistered).status() == 422
    expect is_unmet(if_new(engineer()).delete("/components/Label"))
    expect if_still(engineer(), "*").delete("/components/Label").status() == 409

    // A tag that's mangled mustn't be taken for no condition.
    for tag in [",", tag_of(replies[0]).replace(`"`, ""), `"`] {
      expect is_unmet(if_still(designer(), tag).delete("/screens/hi"))
    }
  })
}

test "conditions are ignored by reads and by releases, and so are dates" with scenarios {
  with_basics(["1.0", "2.0"], () => {
    dated = designer().with_header("if-unmodified-since", "Thu, 07 Jan 2027 00:00:00 GMT")
    tag = tag_of(dated.put("/screens/hi", saying("Hi")))
    expect designer().with_header("if-none-match", tag).get("/screens/hi").status() == 200

    sent = if_new(anonymous()).get("/apps/ios/1.0/screens/hi")
    expect sent.status() == 200 and not sent.contains("etag")
    expect if_new(manager()).put("/releases/ios/1.0", `{"supported":true,"customers":1}`).status()
      == 200
    expect if_still(manager(), tag).delete("/releases/ios/1.0").status() == 204
  })
}

// One of three bodies for a record. The first two differ only in the order of their properties.
type Wording = Int where 0 <= it <= 2

fn worded(path: Str, wording: Wording) -> Text {
  if path.starts_with("/screens/") {
    values = [`"text":"Hi","bold":true`, `"bold":true,"text":"Hi"`, `"text":"Bye"`][wording]
    return screen_body(part_of("hi", "Label", [`"properties":{` + values + "}"]))
  }

  names = [("a", "b"), ("b", "a"), ("a", "c")][wording]
  properties = [names.0, names.1].map(name => property_known_from("2.0", name))
  known_from("1.0", [properties_field(properties)])
}

type Condition = always | is_new | exists | is_either(Wording, Wording) | is_weakly(Wording)

// Leaves the record with this wording, or deletes it if that's none.
data Attempt { condition: Condition, wanted: Wording? }

// `tags` has the tag of each wording.
fn Attempt.send(self, by: TestClient, path: Str, tags: [Text]) -> Reply {
  sender = match @condition {
    :always => by
    :is_new => if_new(by)
    :exists => if_still(by, "*")
    :is_either(one, other) => if_still(by, "{tags[one]}, {tags[other]}")
    :is_weakly(wording) => if_still(by, "W/{tags[wording]}")
  }

  if @wanted is some(wording) {
    sender.put(path, worded(path, wording))
  } else {
    sender.delete(path)
  }
}

// The status that it should get, and what should then be stored.
fn Attempt.outcome(self, stored: Wording?) -> (Int, Wording?) {
  is_met = match @condition {
    :always => true
    :is_new => stored is none
    :exists => stored is not none
    :is_either(one, other) => stored == one or stored == other
    :is_weakly(_) => false
  }

  if stored is none and @wanted is none { return (404, none) }
  if not is_met { return (412, stored) }
  (if @wanted is none { 204 } else if stored is none { 201 } else { 200 }, @wanted)
}

// The statuses of the two if they're made in this order, and what's then stored.
fn in_turn(first: Attempt, second: Attempt, stored: Wording?) -> (Int, Int, Wording?) {
  (status, between) = first.outcome(stored)
  (next_status, after) = second.outcome(between)
  (status, next_status, after)
}

type Races = List<(Attempt, Attempt)> where it.size <= 8

test "of any two changes at once, each is made just if the record then meets its condition" (
  is_screen: Bool,
  races: Races,
) with scenarios {
  set_time_limit(120s)
  (by, path) = if is_screen { (designer(), "/screens/hi") } else { (engineer(), "/components/Pin") }
  with_basics(["1.0", "2.0"], () => {
    saved = List.filled_by(3, wording => by.put(path, worded(path, wording)))
    tags = saved.map(it => tag_of(it))
    expect Set.of(tags).size == 3

    var stored: Wording? = 2
    for (one, other) in races {
      replies = tasks.map_index(2, i => [one, other][i].send(by, path, tags))
      shown = by.get(path)
      now: Wording? = if shown.status() == 404 {
        none
      } else {
        saved.find_where(it => it.body == shown.body)
      }

      expect if now is some(wording) {
        tag_of(shown) == tags[wording]
      } else {
        shown.status() == 404
      }

      statuses = replies.map(it => it.status())
      expect in_turn(one, other, stored) == (statuses[0], statuses[1], now)
        or in_turn(other, one, stored) == (statuses[1], statuses[0], now)
      stored = now
    }

    kill()
    start([])
    if stored is some(wording) {
      expect tag_of(by.get(path)) == tags[wording]
    } else {
      expect by.get(path).status() == 404
    }
  })
}

// This runs many times, each with a different crash, power loss or disk fault.
test "whatever fails, a change that was acknowledged is kept" with scenarios {
  with_server(() => {
    register_samples()
    expect put_release("ios/3").status() == 201
    replies = simulate(() => tasks.map_index(3, i => match i {
      0 => put_component("Chart", alias_of("Map"))
      1 => put_release("ios/4")
      else => put_screen("home", page_of([essential_map]))
    }))

    paths = ["/components/Chart", "/releases/ios/4/losses", "/apps/ios/3/screens/home"]
    for i, reply in replies {
      if reply.end is :status(201) { expect manager().get(paths[i]).status() == 200 }
    }
  })
}

// A change to one record, which is shown at `path` as `before` and then as `after`. Each is none
// if there's no such record.
data Edit { by: TestClient, path: Text, before: Text?, after: Text? }

fn Edit.send(self) -> Reply {
  if @after is some(body) { @by.put(@path, body) } else { @by.delete(@path) }
}

// The record at this path, in the form that a PUT takes.
fn stored_at(path: Str) -> Text? {
  if path.strip_prefix("/releases/ios/") is some(version) {
    listed = json.decode<List<RecordedRelease>>(manager().get("/releases").json_at("releases"))
    found = try listed.first_where(it => "{it.version}" == version)
    return json.encode(Standing { supported: found.supported, customers: found.customers })
  }

  reply = manager().get(path)
  if reply.status() == 404 { return none }
  expect reply.status() == 200
  reply.body
}

// These two fill in the defaults, as the server does when it shows a record.
fn shown_component(body: Str) -> Text { json.encode_deep(samples.component_of(body)) }

fn shown_screen(parts: [Text]) -> Text { json.encode_deep(samples.screen_of(page_of(parts))) }

const essential_chart = `{"id":"chart","component":"Chart","essential":true}`

// Adds, replaces or deletes one record of each kind. They don't depend on each other.
fn edits_to(verb: Str) -> List<Edit> {
  [
    (
      engineer(),
      "/components/Pin",
      shown_component(alias_of("Map")),
      shown_component(alias_of("Column")),
    ),
    (
      manager(),
      "/releases/ios/4.0.0",
      `{"supported":true,"customers":1}`,
      `{"supported":false,"customers":2}`,
    ),
    (designer(), "/screens/home", shown_screen([essential_map]), shown_screen([essential_chart])),
  ].map(((by, path, first, second)) => Edit {
    by,
    path,
    before: if verb == "add" { none } else { first },
    after: if verb == "delete" { none } else { second },
  })
}

// What the server sends and refuses has to follow from the screen that it says it has.
fn check_home(home: Text?) {
  needs_map = home == shown_screen([essential_map])
  needs_chart = home == shown_screen([essential_chart])
  if home is none {
    expect fetch("ios/3", "home").status() == 404
  } else {
    expect fetch("ios/3", "home").json_at("root.children")
      == `[{"id":"`
        + (if needs_map { "map" } else { "chart" })
        + `","component":"Map","properties":{},"children":[]}]`
  }

  // These two rely on the screens' indexes.
  expect put_release("ios/2").status() == if home is none { 201 } else { 409 }
  expect engineer().delete("/components/Chart").status() == if needs_chart { 409 } else { 204 }
}

test "whatever fails, a record is wholly old or wholly new, and new if that was acknowledged"
    with scenarios {
  set_time_limit(5m)
  edits = edits_to(each("add", "replace", "delete"))
  with_server(() => {
    register_samples()
    expect put_component("Chart", alias_of("Map")).status() == 201
    expect put_release("ios/3").status() == 201
    for it in edits {
      if it.before is some(body) { expect it.by.put(it.path, body).status() == 201 }
    }

    replies = simulate(() => tasks.map_index(edits.size, i => edits[i].send()))

    found = edits.map(it => stored_at(it.path))
    for i, it in edits {
      is_acknowledged = replies[i].end is :status(200 | 201 | 204)
      expect found[i] == it.after or (found[i] == it.before and not is_acknowledged)
    }

    // A write that follows a failed sync mustn't build on bytes that were never saved.
    expect put_release("android/9", supported: false).status() == 201
    power_loss()
    start([])
    expect manager().get("/releases/android/9/losses").status() == 200
    expect edits.map(it => stored_at(it.path)) == found
    check_home(found[2])
  })
}

test "a change that was refused leaves nothing behind" with scenarios {
  with_server(() => {
    register_samples()
    expect put_release("ios/3").status() == 201
    expect put_release("ios/2", supported: false).status() == 201
    expect put_screen("home", page_of([essential_map])).status() == 201
    paths = ["/components/Map", "/releases/ios/2.0.0", "/screens/home"]
    before = paths.map(path => stored_at(path))

    teaser = `{"id":"t","component":"Teaser","properties":{"place":"Oslo"},"essential":true}`
    expect put_screen("home", page_of([teaser])).status() == 409
    expect put_component("Map", `{"releases":{}}`).status() == 409
    expect put_release("ios/2").status() == 409

    expect paths.map(path => stored_at(path)) == before
    power_loss()
    start([])
    expect paths.map(path => stored_at(path)) == before
  })
}

// All staff share everything, so the tests below are about their roles and about guests.
fn set_up_team(name: Str) -> Customer {
  for (component, definition) in samples.definitions { _ = put_component(component, definition) }
  _ = put_component("{name}Chart", alias_of("Map"))
  _ = put_component("{name}Sheet", `{"releases":{"android":{"from":"1"}},"takes_children":false}`)
  for (kind, releases) in [("number", ""), ("boolean", ""), ("text", `,"releases":{}`)] {
    property = `{"type":"` + kind + `"` + releases + "}"
    _ = put_component("{name}Dial", `{"releases":{},"properties":{"value":` + property + "}}")
  }

  _ = put_release("ios/3")
  _ = put_release("ios/1", supported: false)
  for release in ["ios/2", "android/2"] {
    _ = put_release(release, supported: false)
    _ = manager().delete("/releases/{release}")
  }

  label = `{"id":"a","component":"Label","properties":{"text":"a"},"essential_properties":["text"]}`
  _ = put_screen(name, page_of([essential_map, label]))
  _ = put_screen("{name}Note", label)
  box = `{"id":"box","component":"Column","properties":{},"essential":false,`
    + `"essential_properties":[],"children":["children"],"alternatives":[]}`
  _ = put_screen("{name}Page", part_of("page", "Column", [alternatives_field([box])]))
  _ = preview(page_of([essential_map]))
  _ = fetch("ios/3", name)
  _ = manager().get("/releases/ios/1/losses")

  Customer {
    people: [engineer(), designer(), manager()],
    refused: [
      (designer(), "PUT DELETE /* except /screens/*"),
      (engineer(), "PUT DELETE /* except /components/*"),
      (manager(), "PUT DELETE /* except /releases/*"),
    ],
  }
}

test "each role can change only its own records" with scenarios {
  set_time_limit(5m)
  access_test.run(with_server, set_up_team, [:shared("/*")])
}

test "a guest can only fetch screens" with scenarios {
  with_server(() => {
    _ = set_up_team("home")
    for path in [
      "/components", "/components/Map", "/releases", "/releases/ios/3/losses", "/screens",
      "/screens/home", "/screens/home/losses",
    ] {
      expect manager().get(path).status() == 200
      expect anonymous().get(path).status() == 401
      expect staff("nobody").get(path).status() == 401
    }

    expect fetch("ios/3", "home").status() == 200
    expect anonymous().post("/previews", screen_body(page_of([]))).status() == 401
  })
}

// This fails if a generated request breaks a rule in state.stet, panics or gets a 500.
test "no sequence of requests breaks a rule" (seed: request_search.Seed) with scenarios {
  set_time_limit(120s)
  request_search.run(with_server, seed, set_up_team)
}
