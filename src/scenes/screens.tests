// Publishing a screen, and fetching it as an app.
import server/scenarios
import ../bodies { essential, page_of, part_of, screen_body }
import ./calls {
  crash_and_restart, designer, engineer, fetch, is_refused, manager, put_release, put_screen,
}
import ./worlds { with_samples }

test "a screen is published, replaced and removed, by designers only" with scenarios {
  with_samples([], () => {
    expect engineer().put("/screens/home", screen_body(page_of([]))).status() == 403
    expect manager().put("/screens/home", screen_body(page_of([]))).status() == 403
    expect put_screen("home", page_of([])).status() == 201
    expect put_screen("home", page_of([part_of("map", "Map")])).status() == 200
    expect put_screen("home", page_of([part_of("video", "Video")])).status() == 422

    crash_and_restart()
    expect manager().get("/screens").json_at("screens") == `["home"]`
    expect manager().get("/screens/home").text_at("root.children.0.id") == "map"
    expect engineer().delete("/screens/home").status() == 403
    expect designer().delete("/screens/home").status() == 204
    expect manager().get("/screens/home").status() == 404
  })
}

test "a property's value can't hold a component" with scenarios {
  with_samples([], () => {
    label = part_of("a", "Label", [`"properties":{"text":{"component":"Map"}}`])
    expect put_screen("home", page_of([label])).status() == 400
  })
}

test "an app is sent the screen as its release can draw it" with scenarios {
  with_samples(["1", "3"], () => {
    card = part_of("card", "Card", [`"properties":{"title":"Hi","size":2}`, essential])
    expect put_screen("home", page_of([card])).status() == 201

    expect fetch("ios/3", "home").json_at("root.children.0")
      == `{"id":"card","component":"Card","properties":{"title":"Hi","size":2},"children":[]}`
    expect fetch("ios/1.0.0", "home").json_at("root.children.0")
      == `{"id":"card","component":"Column","properties":{},"children":[`
        + `{"component":"Label","properties":{"text":"Hi"},"children":[]}]}`

    expect is_refused(fetch("ios/2", "home"), 404, "unknown_release")
    expect is_refused(fetch("ios/3", "away"), 404, "not_found")
  })
}

test "an app can't draw a component that's registered only for the other platform" with scenarios {
  with_samples(["3"], () => {
    expect put_release("android/3", supported: false).status() == 201
    expect put_screen("map", part_of("map", "Map")).status() == 201
    expect fetch("ios/3", "map").status() == 200
    expect is_refused(fetch("android/3", "map"), 410, "update_required")
  })
}
