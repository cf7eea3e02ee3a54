// A small catalog that the tests share. Every release here is on iOS, and has a whole number.
import json
import ./catalog { Catalog }
import ./component { Component }
import ./release { Release, Version }
import ./screen { Screen }

// In the order in which they can be registered.
pub const definitions: List<(Text, Text)> = [
  ("Column", `{"releases":{"ios":{"from":"1"}},"takes_children":true}`),
  ("Label", label),
  ("Card", card),
  ("Offer", offer),
  ("Map", `{"releases":{"ios":{"from":"3"}}}`),
  ("Teaser", teaser),
]

const label = `{"releases":{"ios":{"from":"1"}},"properties":{`
  + `"text":{"type":"text","required":true},`
  + `"size":{"type":"number","releases":{"ios":{"from":"2"}}}}}`

// Before release 3, it's a heading above its children.
const card = `{"releases":{"ios":{"from":"3"}},"takes_children":true,`
  + `"properties":{"title":{"type":"text","required":true},"size":{"type":"number"}},`
  + `"fallbacks":[{"component":"Column","children":[`
  + `{"component":"Label","properties":{"text":{"from":"title"},"size":{"from":"size"}}},`
  + `"children"]}]}`

// Before release 4, it's a Card, which has a fallback of its own.
const offer = `{"releases":{"ios":{"from":"4"}},`
  + `"properties":{"price":{"type":"text","required":true},"glows":{"type":"boolean"}},`
  + `"fallbacks":[{"component":"Card",`
  + `"properties":{"title":{"value":"Offer"},"size":{"value":20}},`
  + `"children":[{"component":"Label","properties":{"text":{"from":"price"}}}]}]}`

// Before release 4, it's a Map if it can be, and otherwise a note. Neither has any of its content.
const teaser = `{"releases":{"ios":{"from":"4"}},"takes_children":true,`
  + `"properties":{"place":{"type":"text","required":true}},`
  + `"fallbacks":[{"component":"Map"},`
  + `{"component":"Label","properties":{"text":{"value":"Update to see this"}}}]}`

pub fn component_of(definition: Str) -> Component { json.decode_strict<Component>(definition) }

pub fn sample_catalog() -> Catalog {
  var built = Catalog.empty()
  for (name, definition) in definitions { built = built.including(name, component_of(definition)) }
  built
}

// The JSON of a screen that has these parts in a Column, whose id is "page".
pub fn column_of(parts: [Str]) -> Text {
  `{"root":{"id":"page","component":"Column","children":[` + parts.join(",") + `]}}`
}

pub fn screen_of(body: Str) -> Screen { json.decode_strict<Screen>(body) }

pub fn ios(major: Int) -> Release { Release { platform: :ios, version: Version { major } } }
