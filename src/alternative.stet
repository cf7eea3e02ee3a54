// An alternative is a tree of parts that a designer offers in place of one part, which we call its
// original, for the releases that can't be sent that one.
import format
import json { Json }
import ./alternative_rules { markers_in, mentions }
import ./component { Name, Value }
import ./fallback { Slot }

// A part of an alternative. It's written as any other part is, but its children may have the
// marker.
pub data Alternative {
  id: Name,
  component: Name,
  properties: Map<Name, Value> = Map(),
  // A stored alternative leaves these two and `offer` as they are. They're read so that a designer
  // who sets one is told why that's refused.
  essential: Bool = false,
  essential_properties: List<Name> = [],
  children: List<Item> = [],
  offer: format.Flat<Offer> = format.Flat(Offer {}),
}

// The marker is where the original's children go. In JSON, it's the string "children".
pub type Item = part(Alternative) | marker(Slot)
pub Item is Json { tag = :untagged }

// A part's field `alternatives`. It has a record of its own so that JSON leaves it out when it's
// empty, and still shows the part's other defaults. Saved screens have it under the name `offer`.
pub data Offer { alternatives: List<Alternative> = [] }
pub Offer is Json { omits_defaults = true }

pub fn Alternative.marker_count(self) -> Int {
  claim result == markers_in(@children)

  @children.sum(child => if child is :part(inner) { inner.marker_count() } else { 1 })
}

// How many levels below this part the marker is.
pub fn Alternative.marker_depth(self) -> Int? {
  for child in @children {
    :part(inner) = child else return 1
    if inner.marker_depth() is some(depth) { return depth + 1 }
  }

  none
}

pub fn Alternative.add_components(self, edit names: Set<Name>) {
  claim every name: Name {
    names.has(name) == ((old names).has(name) or mentions(self, name))
  }

  names.add(@component)
  for at, child in @children {
    invariant every name: Name {
      names.has(name)
        == ((old names).has(name)
          or name == @component
          or any i in 0..at { @children[i] is :part(inner) and mentions(inner, name) })
    }

    if child is :part(inner) { inner.add_components(edit names) }
  }
}
