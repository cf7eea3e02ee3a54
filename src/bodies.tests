// Writes the JSON that tests send. A function whose name ends in `_field` writes one field, for the
// `fields` of a part, a piece or a component.
import json

fn field(name: Str, value: Str) -> Text { "{json.quote(name)}:{value}" }
fn object_of(fields: [Text]) -> Text { "\{" + fields.join(",") + "}" }
fn list_of(items: [Text]) -> Text { "[{items.join(",")}]" }

pub fn screen_body(root: Str) -> Text { object_of([field("root", root)]) }

pub fn part_of(id: Str, component: Str, fields: [Text] = []) -> Text {
  object_of([field("id", json.quote(id)), field("component", json.quote(component))] + fields)
}

pub fn label_of(id: Str, fields: [Text] = [], text: Str = "Hi") -> Text {
  part_of(id, "Label", [properties_field([field("text", json.quote(text))])] + fields)
}

// A Column of these parts, whose id is "page".
pub fn page_of(parts: [Text]) -> Text { part_of("page", "Column", [children_field(parts)]) }

// A Map that has these alternatives.
pub fn map_or(alternatives: [Text]) -> Text {
  part_of("map", "Map", [alternatives_field(alternatives)])
}

pub const essential = `"essential":true`
pub const essential_map = part_of("map", "Map", [essential])
pub const bold_label = part_of("hi", "Label", [`"properties":{"text":"Hi","bold":true}`])

// Stands among a fallback's or an alternative's children, for those of the part that's replaced.
pub const marker = `"children"`

pub fn children_field(children: [Text]) -> Text { field("children", list_of(children)) }

pub fn alternatives_field(parts: [Text]) -> Text { field("alternatives", list_of(parts)) }

// Each entry is a name and its value, as in `"text":"Hi"`.
pub fn properties_field(entries: [Text]) -> Text { field("properties", object_of(entries)) }

pub fn fallbacks_field(pieces: [Text]) -> Text { field("fallbacks", list_of(pieces)) }

pub const takes_children = `"takes_children":true`

// A component or a property that iOS knows from this version on, and Android never does.
pub fn known_from(version: Str, fields: [Text] = []) -> Text {
  object_of([`"releases":{"ios":{"from":"` + version + `"}}`] + fields)
}

// A component that both platforms know from 1.0 on.
pub fn known_everywhere(fields: [Text]) -> Text {
  object_of([`"releases":{"ios":{"from":"1.0"},"android":{"from":"1.0"}}`] + fields)
}

// A component that no release knows.
pub fn known_nowhere(fields: [Text] = []) -> Text { object_of([`"releases":{}`] + fields) }

// A component that no release knows, whose fallback is just `other`.
pub fn alias_of(other: Str) -> Text { known_nowhere([fallbacks_field([piece_of(other)])]) }

pub fn piece_of(component: Str, fields: [Text] = []) -> Text {
  object_of([field("component", json.quote(component))] + fields)
}

// These write an entry of a component's properties.

pub fn required_property(name: Str, kind: Str = "text") -> Text {
  field(name, object_of([field("type", json.quote(kind)), `"required":true`]))
}

// It's optional, and doesn't list its releases.
pub fn unlisted_property(name: Str, kind: Str = "boolean") -> Text {
  field(name, object_of([field("type", json.quote(kind))]))
}

pub fn property_known_from(version: Str, name: Str, kind: Str = "boolean") -> Text {
  field(name, known_from(version, [field("type", json.quote(kind))]))
}
