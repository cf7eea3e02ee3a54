// These tests run the real server on a simulated network, disk and clock.
import json
import tasks
import server/access_test { Customer }
import server/request_search
import server/scenarios { Reply, TestClient, anonymous, kill, power_loss, start }
import ./bodies {
  alias_of, alternatives_field, children_field, essential, essential_map, known_from, label_of,
  marker, page_of, part_of, properties_field, property_known_from, screen_body,
}
import ./release { RecordedRelease, Standing }
import ./samples
import ./scenes/calls {
  check_sent_back, designer, engineer, fetch, ids_sent_to, is_refused, manager, preview,
  put_component, put_largest, put_release, put_screen, staff,
}

pub fn with_server(scene: fn()) {
  tokens = [
    "DESIGNER_TOKENS=dee:dee-0123456789abcdef",
    "ENGINEER_TOKENS=eng:eng-0123456789abcdef",
    "MANAGER_TOKENS=max:max-0123456789abcdef",
  ]
  scenarios.run(main, settings: tokens, scene)
}

fn register_samples() {
  for (name, definition) in samples.definitions {
    expect put_component(name, definition).status() == 201
  }
}

// This runs many times, each with a different crash, power loss or disk fault.
test "whatever fails, a change that was acknowledged is kept" with scenarios {
  with_server(() => {
    register_samples()
    expect put_release("ios/3").status() == 201
    replies = simulate(() => tasks.map_index(3, i => match i {
      0 => put_component("Chart", alias_of("Map"))
      1 => put_release("ios/4")
      else => put_screen("home", page_of([essential_map]))
    }))

    paths = ["/components/Chart", "/releases/ios/4/losses", "/apps/ios/3/screens/home"]
    for i, reply in replies {
      if reply.end is :status(201) { expect manager().get(paths[i]).status() == 200 }
    }
  })
}

// A change to one record, which is shown at `path` as `before` and then as `after`. Each is none
// if there's no such record.
data Edit { by: TestClient, path: Text, before: Text?, after: Text? }

fn Edit.send(self) -> Reply {
  if @after is some(body) { @by.put(@path, body) } else { @by.delete(@path) }
}

// The record at this path, in the form that a PUT takes.
fn stored_at(path: Str) -> Text? {
  if path.strip_prefix("/releases/ios/") is some(version) {
    listed = json.decode<List<RecordedRelease>>(manager().get("/releases").json_at("releases"))
    found = try listed.first_where(it => "{it.version}" == version)
    return json.encode(Standing { supported: found.supported, customers: found.customers })
  }

  reply = manager().get(path)
  if reply.status() == 404 { return none }
  expect reply.status() == 200
  reply.body
}

// These two fill in the defaults, as the server does when it shows a record.
fn shown_component(body: Str) -> Text { json.encode_deep(samples.component_of(body)) }

fn shown_screen(parts: [Text]) -> Text { json.encode_deep(samples.screen_of(page_of(parts))) }

const essential_chart = `{"id":"chart","component":"Chart","essential":true}`

// Adds, replaces or deletes one record of each kind. They don't depend on each other.
fn edits_to(verb: Str) -> List<Edit> {
  [
    (
      engineer(),
      "/components/Pin",
      shown_component(alias_of("Map")),
      shown_component(alias_of("Column")),
    ),
    (
      manager(),
      "/releases/ios/4.0.0",
      `{"supported":true,"customers":1}`,
      `{"supported":false,"customers":2}`,
    ),
    (designer(), "/screens/home", shown_screen([essential_map]), shown_screen([essential_chart])),
  ].map(((by, path, first, second)) => Edit {
    by,
    path,
    before: if verb == "add" { none } else { first },
    after: if verb == "delete" { none } else { second },
  })
}

// What the server sends and refuses has to follow from the screen that it says it has.
fn check_home(home: Text?) {
  needs_map = home == shown_screen([essential_map])
  needs_chart = home == shown_screen([essential_chart])
  if home is none {
    expect fetch("ios/3", "home").status() == 404
  } else {
    expect fetch("ios/3", "home").json_at("root.children")
      == `[{"id":"`
        + (if needs_map { "map" } else { "chart" })
        + `","component":"Map","properties":{},"children":[]}]`
  }

  // These two rely on the screens' indexes.
  expect put_release("ios/2").status() == if home is none { 201 } else { 409 }
  expect engineer().delete("/components/Chart").status() == if needs_chart { 409 } else { 204 }
}

test "whatever fails, a record is wholly old or wholly new, and new if that was acknowledged"
    with scenarios {
  set_time_limit(5m)
  edits = edits_to(each("add", "replace", "delete"))
  with_server(() => {
    register_samples()
    expect put_component("Chart", alias_of("Map")).status() == 201
    expect put_release("ios/3").status() == 201
    for it in edits {
      if it.before is some(body) { expect it.by.put(it.path, body).status() == 201 }
    }

    replies = simulate(() => tasks.map_index(edits.size, i => edits[i].send()))

    found = edits.map(it => stored_at(it.path))
    for i, it in edits {
      is_acknowledged = replies[i].end is :status(200 | 201 | 204)
      expect found[i] == it.after or (found[i] == it.before and not is_acknowledged)
    }

    // A write that follows a failed sync mustn't build on bytes that were never saved.
    expect put_release("android/9", supported: false).status() == 201
    power_loss()
    start([])
    expect manager().get("/releases/android/9/losses").status() == 200
    expect edits.map(it => stored_at(it.path)) == found
    check_home(found[2])
  })
}

test "a change that was refused leaves nothing behind" with scenarios {
  with_server(() => {
    register_samples()
    expect put_release("ios/3").status() == 201
    expect put_release("ios/2", supported: false).status() == 201
    expect put_screen("home", page_of([essential_map])).status() == 201
    paths = ["/components/Map", "/releases/ios/2.0.0", "/screens/home"]
    before = paths.map(path => stored_at(path))

    teaser = `{"id":"t","component":"Teaser","properties":{"place":"Oslo"},"essential":true}`
    expect put_screen("home", page_of([teaser])).status() == 409
    expect put_component("Map", `{"releases":{}}`).status() == 409
    expect put_release("ios/2").status() == 409

    expect paths.map(path => stored_at(path)) == before
    power_loss()
    start([])
    expect paths.map(path => stored_at(path)) == before
  })
}

// All staff share everything, so the tests below are about their roles and about guests.
fn set_up_team(name: Str) -> Customer {
  for (component, definition) in samples.definitions { _ = put_component(component, definition) }
  _ = put_component("{name}Chart", alias_of("Map"))
  _ = put_component("{name}Sheet", `{"releases":{"android":{"from":"1"}},"takes_children":false}`)
  for (kind, releases) in [("number", ""), ("boolean", ""), ("text", `,"releases":{}`)] {
    property = `{"type":"` + kind + `"` + releases + "}"
    _ = put_component("{name}Dial", `{"releases":{},"properties":{"value":` + property + "}}")
  }

  _ = put_release("ios/3")
  _ = put_release("ios/1", supported: false)
  for release in ["ios/2", "android/2"] {
    _ = put_release(release, supported: false)
    _ = manager().delete("/releases/{release}")
  }

  label = `{"id":"a","component":"Label","properties":{"text":"a"},"essential_properties":["text"]}`
  _ = put_screen(name, page_of([essential_map, label]))
  _ = put_screen("{name}Note", label)
  box = `{"id":"box","component":"Column","properties":{},"essential":false,`
    + `"essential_properties":[],"children":["children"],"alternatives":[]}`
  _ = put_screen("{name}Page", part_of("page", "Column", [alternatives_field([box])]))
  _ = preview(page_of([essential_map]))
  _ = fetch("ios/3", name)
  _ = manager().get("/releases/ios/1/losses")

  Customer {
    people: [engineer(), designer(), manager()],
    refused: [
      (designer(), "PUT DELETE /* except /screens/*"),
      (engineer(), "PUT DELETE /* except /components/*"),
      (manager(), "PUT DELETE /* except /releases/*"),
    ],
  }
}

test "each role can change only its own records" with scenarios {
  set_time_limit(5m)
  access_test.run(with_server, set_up_team, [:shared("/*")])
}

test "a guest can only fetch screens" with scenarios {
  with_server(() => {
    _ = set_up_team("home")
    for path in [
      "/components", "/components/Map", "/releases", "/releases/ios/3/losses", "/screens",
      "/screens/home", "/screens/home/losses",
    ] {
      expect manager().get(path).status() == 200
      expect anonymous().get(path).status() == 401
      expect staff("nobody").get(path).status() == 401
    }

    expect fetch("ios/3", "home").status() == 200
    expect anonymous().post("/previews", screen_body(page_of([]))).status() == 401
  })
}

// This fails if a generated request breaks a rule in state.stet, panics or gets a 500.
test "no sequence of requests breaks a rule" (seed: request_search.Seed) with scenarios {
  set_time_limit(120s)
  request_search.run(with_server, seed, set_up_team)
}
