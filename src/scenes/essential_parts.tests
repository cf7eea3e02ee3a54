// The changes that are refused because a supported release would lose an essential part.
import tasks
import server/scenarios
import ../bodies {
  alternatives_field, bold_label, essential, essential_map, fallbacks_field, known_from,
  known_nowhere, label_of, page_of, part_of, piece_of, properties_field, required_property,
}
import ./calls {
  designer, engineer, fetch, is_refused, manager, put_component, put_release, put_screen,
}
import ./worlds { register, with_basics, with_samples }

test "a screen is refused until the releases that would lose an essential part are retired"
    with scenarios {
  with_samples(["2", "3"], () => {
    refused = put_screen("home", page_of([essential_map]))
    expect is_refused(refused, 409, "essential_lost")
    expect refused.text_at("message")
      == "on screen home, ios 2.0.0 would lose part map or a required property of it"
    expect designer().get("/screens/home").status() == 404

    expect put_release("ios/2", supported: false).status() == 200
    expect put_screen("home", page_of([essential_map])).status() == 201
    expect fetch("ios/3", "home").status() == 200
    expect is_refused(fetch("ios/2", "home"), 410, "update_required")
    expect is_refused(put_release("ios/2"), 409, "essential_lost")
  })
}

test "a component can't be withdrawn from under another's fallback" with scenarios {
  with_samples(["1"], () => {
    offer = part_of("offer", "Offer", [`"properties":{"price":"5"}`, essential])
    expect put_screen("home", page_of([offer])).status() == 201

    newer_label = engineer().get("/components/Label").body.replace(`"1.0.0"`, `"2.0.0"`)
    expect is_refused(put_component("Label", newer_label), 409, "essential_lost")
    expect fetch("ios/1", "home").status() == 200
  })
}

test "an essential part can't be emptied by making its required property optional" with scenarios {
  with_samples(["1"], () => {
    expect put_screen("pay", page_of([label_of("price", [essential], text: "$5")])).status() == 201

    label = engineer().get("/components/Label").body
    retired = put_component("Label", label.replace(`"required":true`, `"releases":{}`))
    expect fetch("ios/1", "pay").json_at("root.children.0.properties") == `{"text":"$5"}`
    expect is_refused(retired, 409, "in_use")
  })
}

test "an optional property can't be retired while a part lists it as essential" with scenarios {
  with_samples(["2"], () => {
    values = `"properties":{"text":"$5","size":2}`
    label = part_of("a", "Label", [values, `"essential_properties":["size"]`])
    expect put_screen("pay", page_of([label])).status() == 201

    retired = engineer().get("/components/Label").body.replace(`{"ios":{"from":"2.0.0"}}`, `{}`)
    expect is_refused(put_component("Label", retired), 409, "essential_lost")
  })
}

test "of a screen and a release that clash, only the first to arrive is saved" with scenarios {
  with_samples([], () => {
    statuses = simulate(only: [], () => tasks.map_index(2, i => {
      if i == 0 {
        put_screen("home", page_of([essential_map])).status()
      } else {
        put_release("ios/2").status()
      }
    }))

    expect statuses.has(201) and statuses.has(409)
  })
}

test "a refusal names a screen that has no alternatives before one that has" with scenarios {
  with_basics(["1.0", "2.0"], () => {
    register([("Map", known_from("1.0")), ("Video", known_nowhere())])
    film = part_of("film", "Video", [alternatives_field([part_of("still", "Map")])])
    expect put_screen("a", film).status() == 201
    expect put_screen("b", part_of("map", "Map")).status() == 201

    for (screen, part) in [("b", "map"), ("a", "film")] {
      refused = put_component("Map", known_from("2.0"))
      expect is_refused(refused, 409, "essential_lost")
      expect refused.text_at("message") == "on screen {screen}, ios 1.0.0 would lose part {part}"
      expect designer().delete("/screens/{screen}").status() == 204
    }
  })
}

fn price_with(fallbacks: [Text]) -> Text {
  known_from("2.0", [properties_field([required_property("sum")]), fallbacks_field(fallbacks)])
}

test "a later fallback isn't tried when the first one loses something essential" with scenarios {
  with_basics(["1.0", "2.0"], () => {
    (empty, label) =
      (piece_of("Column"), piece_of("Label", [`"properties":{"text":{"from":"sum"}}`]))
    price = part_of("price", "Price", [`"properties":{"sum":"$5"}`, essential])
    register([("Price", price_with([empty, label]))])
    expect is_refused(put_screen("pay", price), 409, "essential_lost")

    expect put_component("Price", price_with([label, empty])).status() == 200
    expect put_screen("pay", price).status() == 201
    expect fetch("ios/1.0", "pay").json_at("root")
      == `{"id":"price","component":"Label","properties":{"text":"$5"},"children":[]}`
  })
}

test "a new release that one screen blocks can be recorded as unsupported" with scenarios {
  with_basics(["1.0", "2.0"], () => {
    register([("Old", `{"releases":{"ios":{"from":"1.0","before":"3.0"}}}`)])
    expect put_screen("old", part_of("o", "Old")).status() == 201
    expect put_screen("hi", bold_label).status() == 201
    expect is_refused(put_release("ios/3.0"), 409, "essential_lost")
    expect is_refused(fetch("ios/3.0", "hi"), 404, "unknown_release")

    expect put_release("ios/3.0", supported: false).status() == 201
    expect fetch("ios/3.0", "hi").status() == 200
    expect is_refused(fetch("ios/3.0", "old"), 410, "update_required")

    report = manager().get("/releases/ios/3.0/losses")
    expect report.int_at("screens.size") == 2 and report.text_at("screens.1.screen") == "old"
    expect report.json_at("screens.0.losses.essential") == "[]"
    expect report.json_at("screens.1.losses.essential") == `["part o"]`
  })
}
