// What an engineer registers about a component.
import json { Json }
import ./release { Support }

// The name of a component, a property, a screen or a part.
pub type Name = Text where is_name(it), "must be 1 to 64 letters, digits, underscores or hyphens"

fn is_name(text: Str) -> Bool {
  1 <= text.size <= 64 and text.bytes.all(c => c.is_letter() or c.is_digit() or c is '_' | '-')
}

pub type Kind = text | number | boolean

pub data Property {
  kind: Kind,
  // Every use of the component has to set it.
  required: Bool = false,
  // If this is none, the property is understood wherever its component is.
  releases: Support? = none,
} where not required or releases is none, "can't have releases of its own if it's required"

pub Property is Json { kind as "type" }

type Properties = Map<Name, Property> where it.size <= 32, "must have at most 32 properties"

pub data Component is Json {
  releases: Support,
  properties: Properties = Map(),
  takes_children: Bool = false,
}
