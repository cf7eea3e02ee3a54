// How a component may change once it's registered.
import server/scenarios { Reply }
import ../bodies {
  bold_label, children_field, essential, fallbacks_field, known_from, known_nowhere, label_of,
  marker, page_of, part_of, piece_of, properties_field, property_known_from, required_property,
  takes_children, unlisted_property,
}
import ../samples { label_with }
import ./calls { designer, engineer, fetch, is_refused, put_component, put_screen }
import ./worlds { bold, register, with_basics, with_samples }

// Whether it's refused as `in_use`, with a message that has this text.
fn is_in_use(reply: Reply, text: Str) -> Bool {
  is_refused(reply, 409, "in_use") and reply.text_at("message").contains(text)
}

test "a component that a screen uses can only be extended" with scenarios {
  with_samples([], () => {
    offer = part_of("offer", "Offer", [`"properties":{"price":"5"}`])
    expect put_screen("home", page_of([offer])).status() == 201
    expect is_refused(engineer().delete("/components/Offer"), 409, "in_use")
    expect put_component("Offer", known_nowhere()).text_at("message")
      == "screen home uses this component, so price can't be removed"

    expect put_screen("home", page_of([])).status() == 200
    expect put_component("Offer", known_nowhere()).status() == 200
    expect engineer().delete("/components/Offer").status() == 204
  })
}

const title = required_property("title")
const banner = known_from("1.0", [properties_field([title])])
const banner_with_children = known_from("1.0", [properties_field([title]), takes_children])
const banner_with_optional_title = banner.replace(`"required":true`, `"required":false`)

// A part and a component that use Banner.
const sale = part_of("sale", "Banner", [`"properties":{"title":"Sale"}`])

const promo = known_from("3.0", [
  fallbacks_field([piece_of("Banner", [`"properties":{"title":{"value":"Sale"}}`])]),
])

fn with_banner(scene: fn()) {
  with_basics(["1.0", "3.0"], () => {
    register([("Banner", banner)])
    scene()
  })
}

// Expects this change to Banner to be refused, because of the screen or the component `user`.
fn check_banner_is_kept(changed: Str, user: Str) {
  before = engineer().get("/components/Banner").body
  refused = put_component("Banner", changed)
  expect is_in_use(refused, "Banner") and is_in_use(refused, user)
  expect engineer().get("/components/Banner").body == before
}

test "a component can't start taking children while a screen uses it" with scenarios {
  with_banner(() => {
    expect put_screen("home", sale).status() == 201
    check_banner_is_kept(banner_with_children, "home")

    expect designer().delete("/screens/home").status() == 204
    expect put_component("Banner", banner_with_children).status() == 200
  })
}

test "a component can't start taking children while a fallback uses it" with scenarios {
  with_banner(() => {
    register([("Promo", promo)])
    check_banner_is_kept(banner_with_children, "Promo")
  })
}

test "a required property stays required while a screen uses its component" with scenarios {
  with_banner(() => {
    expect put_screen("home", sale).status() == 201
    check_banner_is_kept(banner_with_optional_title, "home")

    listed = sale.replace(`"properties"`, `"essential_properties":["title"],"properties"`)
    expect put_screen("home", listed).status() == 200
    check_banner_is_kept(banner_with_optional_title, "home")

    expect designer().delete("/screens/home").status() == 204
    expect put_component("Banner", banner_with_optional_title).status() == 200
  })
}

test "a required property stays required while a fallback uses its component" with scenarios {
  with_banner(() => {
    register([("Promo", promo)])
    check_banner_is_kept(banner_with_optional_title, "Promo")
  })
}

test "a component that's used can gain an optional property for newer releases" with scenarios {
  with_banner(() => {
    expect put_screen("home", sale).status() == 201
    properties = properties_field([property_known_from("3.0", "subtitle", "text"), title])
    expect put_component("Banner", known_from("1.0", [properties])).status() == 200
  })
}

test "a new component can take children in place of one that's used" with scenarios {
  with_banner(() => {
    expect put_screen("home", sale).status() == 201
    heading = piece_of("Banner", [`"properties":{"title":{"from":"title"}}`])
    fallbacks = fallbacks_field([piece_of("Column", [children_field([heading, marker])])])
    register([
      ("Banner2", known_from("3.0", [takes_children, properties_field([title]), fallbacks])),
    ])

    price = label_of("price", [essential], text: "$5")
    deal = part_of("deal", "Banner2", [`"properties":{"title":"Sale"}`, children_field([price])])
    expect put_screen("deal", deal).status() == 201
    expect fetch("ios/1.0", "deal").json_at("root")
      == `{"id":"deal","component":"Column","properties":{},"children":[`
        + `{"component":"Banner","properties":{"title":"Sale"},"children":[]},`
        + `{"id":"price","component":"Label","properties":{"text":"$5"},"children":[]}]}`
  })
}

fn put_label(properties: [Text]) -> Reply { put_component("Label", label_with(properties)) }

test "an old app isn't sent a property because its releases were left out" with scenarios {
  with_basics(["1.0", "2.0"], () => {
    expect put_screen("hi", bold_label).status() == 201
    expect is_in_use(put_label([unlisted_property("bold")]), "bold")
    expect is_in_use(put_label([`"bold":{"type":"boolean","releases":null}`]), "bold")
    expect fetch("ios/1.0", "hi").json_at("root.properties") == `{"text":"Hi"}`

    expect put_label([property_known_from("1.0", "bold")]).status() == 200
    expect fetch("ios/1.0", "hi").json_at("root.properties") == `{"text":"Hi","bold":true}`
  })
}

test "an unused component has to list releases too, unless it's registered afresh" with scenarios {
  with_basics(["1.0", "2.0"], () => {
    size = required_property("size", "number")
    expect is_in_use(put_label([unlisted_property("bold")]), "bold")
    expect is_in_use(put_label([required_property("bold", "boolean")]), "bold")
    expect is_in_use(put_label([bold, unlisted_property("tint")]), "tint")
    expect is_in_use(put_label([bold, size]), "size")
    expect put_label([bold, property_known_from("2.0", "tint")]).status() == 200

    expect engineer().delete("/components/Label").status() == 204
    expect put_label([unlisted_property("bold"), unlisted_property("tint"), size]).status() == 201
  })
}

// The message with which this Label is refused as `in_use`.
fn refusal_of_label(properties: [Text]) -> Text {
  refused = put_label(properties)
  expect is_refused(refused, 409, "in_use")
  refused.text_at("message")
}

test "only the refusal of a new property names a user, which is a screen if there is one"
    with scenarios {
  with_basics(["1.0", "2.0"], () => {
    tint = unlisted_property("tint")
    rule = "has to be optional, and list its releases"
    expect refusal_of_label([bold, tint]) == "Label is already registered, so tint {rule}"

    fallback = piece_of("Label", [`"properties":{"text":{"value":"Note"}}`])
    register([("Note", known_nowhere([fallbacks_field([fallback])]))])
    expect refusal_of_label([bold, tint])
      == "the fallback of Note uses this component, so the new tint {rule}"

    expect put_screen("hi", bold_label).status() == 201
    by_screen = "screen hi uses this component, so the new tint {rule}"
    expect refusal_of_label([bold, tint]) == by_screen
    expect refusal_of_label([unlisted_property("bold"), tint]) == by_screen
    expect refusal_of_label([unlisted_property("bold")])
      == "Label is already registered, so bold {rule}"
  })
}
