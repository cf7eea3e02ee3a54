// A small catalog that the tests share. Only iOS knows more of it than a Column and a Label.
import json
import ./bodies {
  known_everywhere, properties_field, property_known_from, required_property, screen_body,
  takes_children,
}
import ./catalog { Catalog }
import ./component { Component }
import ./release { Release, Version }
import ./screen { Screen }

pub const column = known_everywhere([takes_children])

// A Label, with these properties besides its required text.
pub fn label_with(properties: [Text]) -> Text {
  known_everywhere([properties_field([required_property("text")] + properties)])
}

// In the order in which they can be registered.
pub const definitions: List<(Text, Text)> = [
  ("Column", column),
  ("Label", label_with([property_known_from("2", "size", "number")])),
  ("Card", card),
  ("Offer", offer),
  ("Map", `{"releases":{"ios":{"from":"3"}}}`),
  ("Teaser", teaser),
]

// Before release 3, it's a heading above its children.
const card = `{"releases":{"ios":{"from":"3"}},"takes_children":true,`
  + `"properties":{"title":{"type":"text","required":true},"size":{"type":"number"}},`
  + `"fallbacks":[{"component":"Column","children":[`
  + `{"component":"Label","properties":{"text":{"from":"title"},"size":{"from":"size"}}},`
  + `"children"]}]}`

// Before release 4, it's a Card, which has a fallback of its own.
const offer = `{"releases":{"ios":{"from":"4"}},`
  + `"properties":{"price":{"type":"text","required":true},"glows":{"type":"boolean"}},`
  + `"fallbacks":[{"component":"Card",`
  + `"properties":{"title":{"value":"Offer"},"size":{"value":20}},`
  + `"children":[{"component":"Label","properties":{"text":{"from":"price"}}}]}]}`

// Before release 4, it's a Map if it can be, and otherwise a note. Neither has any of its content.
const teaser = `{"releases":{"ios":{"from":"4"}},"takes_children":true,`
  + `"properties":{"place":{"type":"text","required":true}},`
  + `"fallbacks":[{"component":"Map"},`
  + `{"component":"Label","properties":{"text":{"value":"Update to see this"}}}]}`

pub fn component_of(definition: Str) -> Component { json.decode_strict<Component>(definition) }

pub fn sample_catalog() -> Catalog {
  var built = Catalog.empty()
  for (name, definition) in definitions { built = built.including(name, component_of(definition)) }
  built
}

pub fn screen_of(root: Str) -> Screen { json.decode_strict<Screen>(screen_body(root)) }

pub fn ios(major: Int) -> Release { Release { platform: :ios, version: Version { major } } }
