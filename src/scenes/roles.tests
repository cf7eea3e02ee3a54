// What each role and a guest may do, and a search for requests that break a rule.
import server/access_test { Customer }
import server/request_search
import server/scenarios { anonymous }
import ../bodies {
  alias_of, alternatives_field, essential_map, label_of, page_of, part_of, screen_body,
}
import ../main { with_server }
import ../samples
import ./calls {
  designer, engineer, fetch, manager, preview, put_component, put_release, put_screen, staff,
}

// All staff share everything, so the tests below are about their roles and about guests.
fn set_up_team(name: Str) -> Customer {
  for (component, definition) in samples.definitions { _ = put_component(component, definition) }
  _ = put_component("{name}Chart", alias_of("Map"))
  _ = put_component("{name}Sheet", `{"releases":{"android":{"from":"1"}},"takes_children":false}`)
  for (kind, releases) in [("number", ""), ("boolean", ""), ("text", `,"releases":{}`)] {
    property = `{"type":"` + kind + `"` + releases + "}"
    _ = put_component("{name}Dial", `{"releases":{},"properties":{"value":` + property + "}}")
  }

  _ = put_release("ios/3")
  _ = put_release("ios/1", supported: false)
  for release in ["ios/2", "android/2"] {
    _ = put_release(release, supported: false)
    _ = manager().delete("/releases/{release}")
  }

  label = label_of("a", [`"essential_properties":["text"]`], text: "a")
  _ = put_screen(name, page_of([essential_map, label]))
  _ = put_screen("{name}Note", label)
  box = `{"id":"box","component":"Column","properties":{},"essential":false,`
    + `"essential_properties":[],"children":["children"],"alternatives":[]}`
  _ = put_screen("{name}Page", part_of("page", "Column", [alternatives_field([box])]))
  _ = preview(page_of([essential_map]))
  _ = fetch("ios/3", name)
  _ = manager().get("/releases/ios/1/losses")

  Customer {
    people: [engineer(), designer(), manager()],
    refused: [
      (designer(), "PUT DELETE /* except /screens/*"),
      (engineer(), "PUT DELETE /* except /components/*"),
      (manager(), "PUT DELETE /* except /releases/*"),
    ],
  }
}

test "each role can change only its own records" with scenarios {
  set_time_limit(5m)
  access_test.run(with_server, set_up_team, [:shared("/*")])
}

test "a guest can only fetch screens" with scenarios {
  with_server(() => {
    _ = set_up_team("home")
    for path in [
      "/components", "/components/Map", "/releases", "/releases/ios/3/losses", "/screens",
      "/screens/home", "/screens/home/losses",
    ] {
      expect manager().get(path).status() == 200
      expect anonymous().get(path).status() == 401
      expect staff("nobody").get(path).status() == 401
    }

    expect fetch("ios/3", "home").status() == 200
    expect anonymous().post("/previews", screen_body(page_of([]))).status() == 401
  })
}

// This fails if a generated request breaks a rule in `State.rules`, panics or gets a 500.
test "no sequence of requests breaks a rule" (seed: request_search.Seed) with scenarios {
  set_time_limit(120s)
  request_search.run(with_server, seed, set_up_team)
}
