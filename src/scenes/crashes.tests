// What's stored after a crash, a power loss or a disk fault.
import json
import tasks
import server/scenarios { Reply, TestClient, power_loss, start }
import ../bodies { alias_of, essential, essential_map, known_nowhere, page_of, part_of }
import ../release { RecordedRelease, Standing }
import ../samples
import ./calls { designer, engineer, fetch, manager, put_component, put_release, put_screen }
import ./worlds { register, with_samples }

// This runs many times, each with a different crash, power loss or disk fault.
test "whatever fails, a change that was acknowledged is kept" with scenarios {
  with_samples(["3"], () => {
    replies = simulate(() => tasks.map_index(3, i => match i {
      0 => put_component("Chart", alias_of("Map"))
      1 => put_release("ios/4")
      else => put_screen("home", page_of([essential_map]))
    }))

    paths = ["/components/Chart", "/releases/ios/4/losses", "/apps/ios/3/screens/home"]
    for i, reply in replies {
      if reply.end is :status(201) { expect manager().get(paths[i]).status() == 200 }
    }
  })
}

// A change to one record, which is shown at `path` as `before` and then as `after`. Each is none
// if there's no such record.
data Edit { by: TestClient, path: Text, before: Text?, after: Text? }

fn Edit.send(self) -> Reply {
  if @after is some(body) { @by.put(@path, body) } else { @by.delete(@path) }
}

// The record at this path, in the form that a PUT takes.
fn stored_at(path: Str) -> Text? {
  if path.strip_prefix("/releases/ios/") is some(version) {
    listed = json.decode<List<RecordedRelease>>(manager().get("/releases").json_at("releases"))
    found = try listed.first_where(it => "{it.version}" == version)
    return json.encode(Standing { supported: found.supported, customers: found.customers })
  }

  reply = manager().get(path)
  if reply.status() == 404 { return none }
  expect reply.status() == 200
  reply.body
}

// These two fill in the defaults, as the server does when it shows a record.
fn shown_component(body: Str) -> Text { json.encode_deep(samples.component_of(body)) }

fn shown_screen(parts: [Text]) -> Text { json.encode_deep(samples.screen_of(page_of(parts))) }

const essential_chart = part_of("chart", "Chart", [essential])

// Adds, replaces or deletes one record of each kind. They don't depend on each other.
fn edits_to(verb: Str) -> List<Edit> {
  [
    (
      engineer(),
      "/components/Pin",
      shown_component(alias_of("Map")),
      shown_component(alias_of("Column")),
    ),
    (
      manager(),
      "/releases/ios/4.0.0",
      `{"supported":true,"customers":1}`,
      `{"supported":false,"customers":2}`,
    ),
    (designer(), "/screens/home", shown_screen([essential_map]), shown_screen([essential_chart])),
  ].map(((by, path, first, second)) => Edit {
    by,
    path,
    before: if verb == "add" { none } else { first },
    after: if verb == "delete" { none } else { second },
  })
}

// What the server sends and refuses has to follow from the screen that it says it has.
fn check_home(home: Text?) {
  needs_map = home == shown_screen([essential_map])
  needs_chart = home == shown_screen([essential_chart])
  if home is none {
    expect fetch("ios/3", "home").status() == 404
  } else {
    expect fetch("ios/3", "home").json_at("root.children")
      == `[{"id":"`
        + (if needs_map { "map" } else { "chart" })
        + `","component":"Map","properties":{},"children":[]}]`
  }

  // These two rely on the screens' indexes.
  expect put_release("ios/2").status() == if home is none { 201 } else { 409 }
  expect engineer().delete("/components/Chart").status() == if needs_chart { 409 } else { 204 }
}

test "whatever fails, a record is wholly old or wholly new, and new if that was acknowledged"
    with scenarios {
  set_time_limit(5m)
  edits = edits_to(each("add", "replace", "delete"))
  with_samples(["3"], () => {
    register([("Chart", alias_of("Map"))])
    for it in edits {
      if it.before is some(body) { expect it.by.put(it.path, body).status() == 201 }
    }

    replies = simulate(() => tasks.map_index(edits.size, i => edits[i].send()))

    found = edits.map(it => stored_at(it.path))
    for i, it in edits {
      is_acknowledged = replies[i].end is :status(200 | 201 | 204)
      expect found[i] == it.after or (found[i] == it.before and not is_acknowledged)
    }

    // A write that follows a failed sync mustn't build on bytes that were never saved.
    expect put_release("android/9", supported: false).status() == 201
    power_loss()
    start([])
    expect manager().get("/releases/android/9/losses").status() == 200
    expect edits.map(it => stored_at(it.path)) == found
    check_home(found[2])
  })
}

test "a change that was refused leaves nothing behind" with scenarios {
  with_samples(["3"], () => {
    expect put_release("ios/2", supported: false).status() == 201
    expect put_screen("home", page_of([essential_map])).status() == 201
    paths = ["/components/Map", "/releases/ios/2.0.0", "/screens/home"]
    before = paths.map(path => stored_at(path))

    teaser = part_of("t", "Teaser", [`"properties":{"place":"Oslo"}`, essential])
    expect put_screen("home", page_of([teaser])).status() == 409
    expect put_component("Map", known_nowhere()).status() == 409
    expect put_release("ios/2").status() == 409

    expect paths.map(path => stored_at(path)) == before
    power_loss()
    start([])
    expect paths.map(path => stored_at(path)) == before
  })
}
