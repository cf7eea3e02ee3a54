// What an engineer registers about a component.
import json { Json }
import ./fallback { Piece }
import ./refusal
import ./release { Support }

// Both as it's sent and as it's shown. Defaults add up to 26 KB, so a body of 32 KiB always fits.
pub const max_bytes = 64 * 1024

// The name of a component, a property, a screen or a part.
pub type Name = Text where is_name(it), "must be 1 to 64 letters, digits, underscores or hyphens"

fn is_name(text: Str) -> Bool {
  1 <= text.size <= 64 and text.bytes.all(c => c.is_letter() or c.is_digit() or c is '_' | '-')
}

pub type Kind = text | number | boolean

// Values are never lists or objects, so one can't smuggle in a component that isn't checked.
pub type Value = text(Text) | number(json.Number) | boolean(Bool)
pub Value is Json { tag = :untagged }

pub fn Value.kind(self) -> Kind {
  match self {
    :text(_) => :text
    :number(_) => :number
    :boolean(_) => :boolean
  }
}

pub fn Value.size(self) -> Int {
  match self {
    :text(text) => text.size
    :number(number) => number.source.size
    :boolean(_) => 1
  }
}

pub data Property {
  kind: Kind,
  // Every use of the component has to set it.
  required: Bool = false,
  // If this is none, the property is understood wherever its component is.
  releases: Support? = none,
} where not required or releases is none, "can't have releases of its own if it's required"

pub Property is Json { kind as "type" }

type Properties = Map<Name, Property> where it.size <= 32, "must have at most 32 properties"

type Fallbacks = List<Piece> where it.size <= 4, "must have at most 4 fallbacks"

pub data Component is Json {
  releases: Support,
  properties: Properties = Map(),
  takes_children: Bool = false,
  // A release that doesn't know the component gets the first of these that it can draw in full.
  fallbacks: Fallbacks = [],
}

// The components that its fallbacks use.
pub fn Component.uses(self) -> List<Name> {
  claim every fallback in @fallbacks {
    every used in fallback.mentions() { result.has(used) }
  }

  claim every used in result {
    any fallback in @fallbacks { fallback.mentions().has(used) }
  }

  var names = List<Name>()
  for fallback in @fallbacks { names.append(fallback.components()) }
  names
}

// Fails unless this component can be given properties of these kinds. `place` says where it's used.
pub fn Component.check_use(self, place: Str, kinds: Map<Name, Kind>, has_children: Bool) {
  claim succeeds
    == ((@takes_children or not has_children)
      and (every name, kind in kinds {
        @properties.get(name) is some(property) and property.kind == kind
      })
      and every name, property in @properties { not property.required or kinds.has(name) })

  if has_children and not @takes_children { fail refusal.invalid("{place} takes no children") }

  for name, kind in kinds {
    property = @properties.get(name) else fail refusal.invalid("{place} has no property {name}")
    if property.kind != kind {
      fail refusal.invalid("{place} needs a {property.kind} for {name}")
    }
  }

  for name, property in @properties {
    if property.required and not kinds.has(name) { fail refusal.invalid("{place} needs {name}") }
  }
}
