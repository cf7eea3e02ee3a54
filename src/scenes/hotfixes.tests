// What an app gets when its release isn't recorded.
import tasks
import server/scenarios
import ../bodies {
  alternatives_field, children_field, essential, essential_map, fallbacks_field, known_from,
  label_of, map_or, page_of, part_of, piece_of, properties_field, property_known_from,
  takes_children, unlisted_property,
}
import ../samples { label_with }
import ./calls {
  crash_and_restart, fetch, ids_sent_to, is_refused, manager, put_component, put_release,
  put_screen,
}
import ./worlds { bold, register, with_basics }

// iOS 1.0, 2.0, 3.0 and 3.0.2 are supported, and each gets more of the screen `order` than the
// last.
fn with_order(scene: fn()) {
  with_basics(["1.0", "2.0", "3.0", "3.0.2"], () => {
    register([("Map", known_from("3.0")), ("Badge", known_from("3.0.2"))])
    eta = part_of("eta", "Label", [`"properties":{"text":"Due at 6","bold":true}`, essential])
    order = page_of([map_or([label_of("street")]), part_of("new", "Badge"), eta])
    expect put_screen("order", order).status() == 201
    scene()
  })
}

// Whether two iOS versions get this status for the screen, with the same body.
fn get_the_same(first: Str, second: Str, name: Str = "order", status: Int = 200) -> Bool {
  (one, other) = (fetch("ios/{first}", name), fetch("ios/{second}", name))
  one.status() == status and other.status() == status and one.body == other.body
}

fn is_unknown(release: Str) -> Bool { is_refused(fetch(release, "order"), 404, "unknown_release") }

test "a hotfix that isn't recorded gets what its base gets" with scenarios {
  with_order(() => {
    expect get_the_same("1.0.3", "1.0") and get_the_same("2.0.1", "2.0")
    expect ids_sent_to("ios/1.0.3", "order") == "page[street eta]"
    expect not fetch("ios/1.0.3", "order").contains("bold")
    expect fetch("ios/2.0.1", "order").json_at("root.children.1.properties.bold") == "true"

    expect get_the_same("3.0.1", "3.0") and ids_sent_to("ios/3.0.1", "order") == "page[map eta]"
    for version in ["3.0.3", "3.0.10"] {
      expect get_the_same(version, "3.0.2")
      expect ids_sent_to("ios/{version}", "order") == "page[map new eta]"
    }
  })
}

test "an unrecorded release with no base gets no screen" with scenarios {
  with_order(() => {
    for release in ["ios/3.1", "ios/3.1.1", "ios/4.0", "ios/0.9.1", "android/3.0.1"] {
      expect is_unknown(release)
    }

    expect put_release("ios/2.5.4").status() == 201
    expect get_the_same("2.5.5", "2.5.4")
    expect is_unknown("ios/2.5.3") and is_unknown("ios/2.5")
  })
}

test "a hotfix is refused a screen as its base is" with scenarios {
  with_order(() => {
    expect get_the_same("3.0.1", "3.0", "nothing", 404)
    expect fetch("ios/3.0.1", "nothing").text_at("error") == "not_found"

    for release in ["ios/1.0", "ios/2.0"] {
      expect put_release(release, supported: false).status() == 200
    }

    expect put_screen("track", essential_map).status() == 201
    expect is_refused(fetch("ios/2.0.1", "track"), 410, "update_required")
    expect get_the_same("2.0.1", "2.0", "track", 410) and get_the_same("2.0.1", "2.0")
    expect get_the_same("3.0.1", "3.0", "track") and get_the_same("3.0.1", "3.0")
  })
}

test "a fetch doesn't record a hotfix" with scenarios {
  with_order(() => {
    paths = ["/releases", "/screens/order/losses"]
    before = paths.map(path => manager().get(path).body)
    expect fetch("ios/2.0.1", "order").status() == 200

    expect manager().get("/releases").int_at("releases.size") == 4
    expect paths.map(path => manager().get(path).body) == before
    expect manager().get("/releases/ios/2.0.1/losses").status() == 404
    expect put_release("ios/2.0.1").status() == 201
  })
}

test "recording or deleting a release changes a hotfix's base from the next fetch" with scenarios {
  with_order(() => {
    expect fetch("ios/1.0.3", "order").status() == 200
    expect manager().delete("/releases/ios/1.0").status() == 204
    expect is_unknown("ios/1.0.3")
    expect put_release("ios/1.0.1", supported: false).status() == 201
    expect get_the_same("1.0.3", "1.0.1")

    crash_and_restart()
    expect get_the_same("1.0.3", "1.0.1") and is_unknown("ios/1.0")
  })
}

test "a hotfix that fetches as its base is deleted gets what one base or the next gets"
    with scenarios {
  with_order(() => {
    bodies = ["ios/3.0", "ios/3.0.2"].map(release => fetch(release, "order").body)
    replies = simulate(only: [], () => tasks.map_index(3, i => {
      if i == 0 { manager().delete("/releases/ios/3.0.2") } else { fetch("ios/3.0.3", "order") }
    }))

    expect replies[0].status() == 204 and replies[1..].all(reply => bodies.has(reply.body))
    expect fetch("ios/3.0.3", "order").body == bodies[0]
  })
}

test "a hotfix gets no more than its base until it's recorded" with scenarios {
  with_order(() => {
    expect put_component("Badge", known_from("3.0.1")).status() == 200
    expect get_the_same("3.0.1", "3.0")
    expect put_release("ios/3.0.1").status() == 201
    expect ids_sent_to("ios/3.0.1", "order") == "page[map new eta]"
  })
}

const only_in_3_0 = `{"ios":{"from":"3.0","before":"3.0.1"}}`

test "a hotfix isn't sent a component or a property that only its base knows" with scenarios {
  with_order(() => {
    expect put_component("Map", `{"releases":` + only_in_3_0 + "}").status() == 200
    expect ids_sent_to("ios/3.0", "order") == "page[map eta]"
    expect ids_sent_to("ios/3.0.1", "order") == "page[street eta]"

    expect put_component("Map", known_from("3.0")).status() == 200
    label = label_with([bold.replace(`{"ios":{"from":"2.0"}}`, only_in_3_0)])
    expect put_component("Label", label).status() == 200
    expect fetch("ios/3.0.1", "order").body
      == fetch("ios/3.0", "order").body.replace(`,"bold":true`, "")
    expect fetch("ios/3.0", "order").contains("bold")

    // Its other screens are still its base's, without the Badge that it could draw.
    expect put_component("Badge", known_from("3.0.1")).status() == 200
    expect put_screen("home", page_of([label_of("hi"), part_of("new", "Badge")])).status() == 201
    expect get_the_same("3.0.1", "3.0", "home")
  })
}

test "a hotfix doesn't get the alternative of a part that it can draw" with scenarios {
  with_order(() => {
    expect put_component("Map", known_from("3.0.1")).status() == 200
    expect ids_sent_to("ios/3.0", "order") == "page[street eta]"
    expect ids_sent_to("ios/3.0.1", "order") == "page[map eta]"

    // Its base isn't sent this alternative, since it can't draw the part around it.
    expect put_component("Tabs", known_from("3.0.1", [takes_children])).status() == 201
    map = map_or([label_of("street")])
    tabs = part_of("tabs", "Tabs", [children_field([map])])
    expect put_screen("home", page_of([tabs])).status() == 201
    expect get_the_same("3.0.1", "3.0", "home")
  })
}

test "a hotfix that would lose an essential part is told to update, and blocks no change"
    with scenarios {
  with_order(() => {
    expect put_release("ios/1.0", supported: false).status() == 200
    for version in ["2.0", "3.0.2"] {
      expect manager().delete("/releases/ios/{version}").status() == 204
    }

    expect put_screen("track", page_of([essential_map])).status() == 201
    expect fetch("ios/3.0.1", "track").status() == 200
    expect put_component("Map", `{"releases":` + only_in_3_0 + "}").status() == 200
    expect fetch("ios/3.0", "track").status() == 200
    expect is_refused(fetch("ios/3.0.1", "track"), 410, "update_required")
  })
}

test "a hotfix gets its base's tree if it knows all of it, and would otherwise get none"
    with scenarios {
  with_basics(["1.0", "2.0", "3.0"], () => {
    note = known_from("1.0", [properties_field([unlisted_property("text", "text")])])
    tax = properties_field([property_known_from("3.1", "tax", "text")])
    tax_in_note = fallbacks_field([piece_of("Note", [`"properties":{"text":{"from":"tax"}}`])])
    register([
      ("Note", note),
      ("Price", known_from("3.0.1", [tax, tax_in_note])),
      ("Video", known_from("3.0.1")),
    ])

    price = part_of("price", "Price", [`"properties":{"tax":"5%"},"essential_properties":["tax"]`])
    video = part_of("video", "Video", [alternatives_field([label_of("still")])])
    expect put_screen("shop", page_of([price, video])).status() == 201
    expect get_the_same("3.0.1", "3.0", "shop")
    expect ids_sent_to("ios/3.0.1", "shop") == "page[price still]"
    expect fetch("ios/3.0.1", "shop").text_at("root.children.0.component") == "Note"

    expect put_screen("film", page_of([video])).status() == 201
    expect ids_sent_to("ios/3.0.1", "film") == "page[video]"

    expect put_component("Note", note.replace(`"1.0"`, `"1.0","before":"3.0.1"`)).status() == 200
    expect is_refused(fetch("ios/3.0.1", "shop"), 410, "update_required")
  })
}
