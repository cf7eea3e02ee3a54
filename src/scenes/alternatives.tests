// The alternatives that a designer gives a part: who gets which, and which ones are refused.
import tasks
import server/scenarios
import ../bodies {
  alternatives_field, children_field, essential, fallbacks_field, known_from, label_of, map_or,
  marker, page_of, part_of, piece_of, properties_field, required_property, screen_body,
  takes_children,
}
import ./calls {
  check_sent_back, crash_and_restart, designer, engineer, fetch, ids_sent_to, is_refused, manager,
  preview, put_component, put_largest, put_release, put_screen,
}
import ./worlds { bold, register, with_basics }

// Releases 1.0, 2.0 and 3.0 are supported, and each knows more of these components than the last.
fn with_checkout(scene: fn()) {
  stars = properties_field([required_property("stars", "number")])
  without_stars = fallbacks_field([piece_of("Label", [`"properties":{"text":{"value":"Rated"}}`])])
  with_basics(["1.0", "2.0", "3.0"], () => {
    register([
      ("Button", button_from("1.0")),
      ("Image", known_from("2.0")),
      ("Map", known_from("3.0")),
      ("Wallet", known_from("3.0")),
      ("Tabs", known_from("3.0", [takes_children])),
      ("Rating", known_from("3.0", [stars, without_stars])),
    ])

    scene()
  })
}

fn button_from(version: Str) -> Text {
  known_from(version, [properties_field([required_property("title")])])
}

const delivery = `{"id":"page","component":"Column","children":[`
  + `{"id":"map","component":"Map","alternatives":[{"id":"photo","component":"Image"},`
  + `{"id":"street","component":"Label","properties":{"text":"12 High St"}}]},`
  + `{"id":"eta","component":"Label","properties":{"text":"Due at 6"}}]}`

fn ids_sent(major: Int) -> Text { ids_sent_to("ios/{major}.0", "home") }

test "each release gets a part, or else the first alternative that it can draw" with scenarios {
  with_checkout(() => {
    expect put_screen("home", delivery).status() == 201
    expect ids_sent(3) == "page[map eta]"
    expect ids_sent(2) == "page[photo eta]"
    expect ids_sent(1) == "page[street eta]"
  })
}

// Losses that have only these two lists, each of which is given as its JSON's items.
fn losses_json(dropped: Str = "", replaced: Str = "") -> Text {
  `{"essential":[],"dropped_parts":[`
    + dropped
    + `],"rebuilt_parts":[],"dropped_properties":[],"replaced_parts":[`
    + replaced
    + "]}"
}

// What this release loses of home, as JSON.
fn losses_of(major: Int) -> Text {
  manager().get("/releases/ios/{major}.0/losses").json_at("screens.0.losses")
}

test "releases that get different alternatives are in different groups" with scenarios {
  with_checkout(() => {
    expect put_screen("home", delivery).status() == 201
    report = manager().get("/screens/home/losses")
    expect report.body == preview(delivery).body
    expect report.int_at("groups.size") == 3
    for at, losses in [
      losses_json(replaced: `{"part":"map","by":"street"}`),
      losses_json(replaced: `{"part":"map","by":"photo"}`),
      losses_json(),
    ] {
      expect report.text_at("groups.{at}.releases.0.version") == "{at + 1}.0.0"
      expect report.json_at("groups.{at}.losses") == losses and losses_of(at + 1) == losses
    }
  })
}

test "no release gets a piece of an alternative" with scenarios {
  with_checkout(() => {
    both =
      part_of("both", "Column", [children_field([label_of("street"), part_of("photo", "Image")])])
    map = map_or([both])
    expect put_screen("home", page_of([map])).status() == 201
    expect ids_sent(2) == "page[both[street photo]]"
    expect ids_sent(1) == "page" and losses_of(1) == losses_json(dropped: `"map"`)
  })
}

const pay_by_card = `{"id":"card","component":"Button","properties":{"title":"Pay by card"}}`

fn wallet_or(alternatives: [Text]) -> Text {
  part_of("pay", "Wallet", [essential, alternatives_field(alternatives)])
}

test "an essential part is kept by an alternative that reaches each supported release"
    with scenarios {
  with_checkout(() => {
    refused = put_screen("home", wallet_or([]))
    expect is_refused(refused, 409, "essential_lost")
    expect put_screen("home", wallet_or([part_of("photo", "Image")])).body == refused.body

    expect put_screen("home", wallet_or([pay_by_card])).status() == 201
    expect [1, 2, 3].map(major => ids_sent(major)) == ["card", "card", "pay"]
  })
}

test "an alternative isn't whole without one of its values" with scenarios {
  with_checkout(() => {
    strong = `{"id":"strong","component":"Label","properties":{"text":"Hi","bold":true}}`
    expect put_screen("home", map_or([strong, label_of("plain")])).status() == 201
    expect [1, 2, 3].map(major => ids_sent(major)) == ["plain", "strong", "map"]
  })
}

test "a fallback comes before an alternative, unless it loses something essential" with scenarios {
  with_checkout(() => {
    fields: List<Text> = [`"properties":{"stars":4}`, alternatives_field([label_of("four")])]
    expect put_screen("home", part_of("score", "Rating", fields)).status() == 201
    expect fetch("ios/1.0", "home").json_at("root")
      == `{"id":"score","component":"Label","properties":{"text":"Rated"},"children":[]}`

    expect put_screen("home", part_of("score", "Rating", fields + [essential])).status() == 200
    expect [1, 2, 3].map(major => ids_sent(major)) == ["four", "four", "score"]
  })
}

// Tabs of a price and a map, whose alternative is a Column of `listed`.
fn tabs_of(price: Str, listed: [Text]) -> Text {
  map = map_or([label_of("street")])
  list = part_of("list", "Column", [children_field(listed)])
  part_of("tabs", "Tabs", [children_field([price, map]), alternatives_field([list])])
}

test "a part's children go at its alternative's marker, or else are left out" with scenarios {
  with_checkout(() => {
    (price, head) = (label_of("price", [essential]), label_of("head"))
    expect put_screen("home", tabs_of(price, [head, marker])).status() == 201
    expect ids_sent(1) == "list[head price street]"
    expect losses_of(1)
      == losses_json(replaced: `{"part":"tabs","by":"list"},{"part":"map","by":"street"}`)

    expect is_refused(put_screen("home", tabs_of(price, [head])), 409, "essential_lost")
    expect put_screen("home", tabs_of(label_of("price"), [head])).status() == 200
    expect ids_sent(1) == "list[head]"
    expect losses_of(1)
      == losses_json(dropped: `"price","map"`, replaced: `{"part":"tabs","by":"list"}`)
  })
}

test "a change is refused if it leaves a release with neither a part nor an alternative"
    with scenarios {
  with_checkout(() => {
    expect put_screen("home", wallet_or([pay_by_card])).status() == 201

    // The store rebuilds its indexes as it starts.
    if each(false, true) { crash_and_restart() }

    expect is_refused(engineer().delete("/components/Button"), 409, "in_use")
    expect is_refused(put_component("Button", button_from("2.0")), 409, "essential_lost")
    expect is_refused(put_release("ios/0.9"), 409, "essential_lost")
    expect put_release("ios/0.9", supported: false).status() == 201
    expect is_refused(fetch("ios/0.9", "home"), 410, "update_required")

    expect put_component("Wallet", known_from("4.0")).status() == 200
    expect ids_sent(3) == "card"
  })
}

test "of two changes that each take one of a part's ways away, only one is saved" with scenarios {
  with_checkout(() => {
    expect put_screen("home", wallet_or([pay_by_card, label_of("call")])).status() == 201
    changes = [
      ("Button", button_from("2.0")),
      ("Label", known_from("2.0", [properties_field([required_property("text"), bold])])),
    ]
    statuses = simulate(only: [], () => tasks.map_index(2, i => {
      put_component(changes[i].0, changes[i].1).status()
    }))

    expect statuses.has(200) and statuses.has(409)
    expect ids_sent(1) == if statuses[0] == 200 { "call" } else { "card" }
  })
}

test "alternatives are shown in a form that can be sent back" with scenarios {
  with_checkout(() => {
    expect put_screen("home", delivery).status() == 201
    shown = designer().get("/screens/home")
    expect shown.text_at("root.children.0.alternatives.1.properties.text") == "12 High St"
    expect shown.body.count("alternatives") == 1
    check_sent_back(designer(), "/screens/home")
  })
}

test "a part with no alternatives is shown without the field" with scenarios {
  with_checkout(() => {
    expect put_screen("home", part_of("page", "Column", [alternatives_field([])])).body
      == `{"root":{"id":"page","component":"Column","properties":{},"essential":false,`
        + `"essential_properties":[],"children":[]}}`
  })
}

// A Column of this many Labels.
fn column_of_labels(count: Int) -> Text {
  part_of("list", "Column", [children_field(List.filled_by(count, i => label_of("p{i}")))])
}

test "an alternative that breaks a rule is neither saved nor previewed" with scenarios {
  with_checkout(() => {
    for alternatives in [
      ["a", "b", "c", "d"].map(id => label_of(id)).join(","),
      label_of("map"),
      part_of("a", "Label"),
      label_of("a", [essential]),
      label_of("a", [`"essential_properties":["text"]`]),
      label_of("a", [alternatives_field([label_of("b")])]),
      part_of("a", "Column", [children_field([marker])]),
      column_of_labels(499),
    ] {
      map = map_or([alternatives])
      expect is_refused(put_screen("home", map), 422, "invalid")
      expect is_refused(preview(map), 422, "invalid")
    }

    expect designer().get("/screens/home").status() == 404
    expect put_screen("home", map_or([column_of_labels(498)])).status() == 201
  })
}

test "the marker is malformed anywhere but among an alternative's children" with scenarios {
  with_checkout(() => {
    for field in [children_field([marker]), alternatives_field([marker])] {
      expect put_screen("home", part_of("page", "Column", [field])).status() == 400
    }
  })
}

test "alternatives count toward a screen's size as it's shown" with scenarios {
  with_checkout(() => {
    refused_size = put_largest(designer(), "/screens/home", 300_000, letters => {
      long = column_of_labels(497)
      text = label_of("text", text: "x".repeat(letters))
      screen_body(part_of("page", "Column", [alternatives_field([long, text])]))
    })

    expect 128 * 1024 < refused_size < 192 * 1024
    check_sent_back(designer(), "/screens/home")
  })
}

// Columns inside each other, to this many levels.
fn nested_columns(levels: Int) -> Text {
  if levels == 0 { return "" }
  part_of("p{levels}", "Column", [children_field([nested_columns(levels - 1)])])
}

test "a screen has at most 20 levels, whichever alternatives are chosen" with scenarios {
  with_checkout(() => {
    inner = part_of("inner", "Column", [children_field([marker])])
    nested = alternatives_field([part_of("outer", "Column", [children_field([inner])])])
    deepest = part_of("tabs", "Tabs", [nested, children_field([nested_columns(18)])])
    too_deep = part_of("tabs", "Tabs", [nested, children_field([nested_columns(19)])])
    expect put_screen("home", deepest).status() == 201
    expect is_refused(put_screen("home", too_deep), 422, "invalid")
  })
}

test "an alternative of 20 levels is saved and sent, and a deeper one is refused" with scenarios {
  with_checkout(() => {
    expect put_screen("home", map_or([nested_columns(20)])).status() == 201
    check_sent_back(designer(), "/screens/home")
    expect ids_sent(1).count("p") == 20

    var nested = label_of("a")
    for level in 0..60 {
      nested = label_of("a{level}", [alternatives_field([nested])])
    }

    for alternative in [nested_columns(21), nested_columns(60), nested] {
      expect is_refused(put_screen("home", map_or([alternative])), 422, "invalid")
    }
  })
}

test "a component in an alternative is used, even if no release gets it" with scenarios {
  with_checkout(() => {
    label = label_of("a", [alternatives_field([part_of("b", "Image")])])
    expect put_screen("home", label).status() == 201
    expect is_refused(engineer().delete("/components/Image"), 409, "in_use")
    container = known_from("2.0", [takes_children])
    expect is_refused(put_component("Image", container), 409, "in_use")
  })
}
