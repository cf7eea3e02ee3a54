// A fallback is a tree of pieces, each of which is another component. It stands in for its own
// component, which we call its owner, on a release that doesn't know that one.
import json { Json }
import ./component { Name, Value }
import ./filling
import ./recipe

// A fallback's values are repeated for each part that it rebuilds, so they have to be short.
type FixedValue = Value where it.size() <= 256, "must be at most 256 bytes"

// Where a piece's property gets its value: it's fixed, or comes from a property of the owner.
pub type Source = value(FixedValue) | from(Name)

pub data Piece is Json {
  component: Name,
  properties: Map<Name, Source> = Map(),
  children: List<Child> = [],
}

// The slot is where the owner's children go. In JSON, it's the string "children".
pub type Child = piece(Piece) | slot(Slot)
pub type Slot = children
pub Child is Json { tag = :untagged }

// The components of this piece and of all those inside it.
pub spec fn Piece.mentions(self) -> [Name] {
  [@component]
    + @children.flat_map(child => if child is :piece(inner) { inner.mentions() } else { [] })
}

pub fn Piece.components(self) -> List<Name> {
  claim result == @mentions()

  var names: List<Name> = [@component]
  for child in @children {
    if child is :piece(inner) { names.append(inner.components()) }
  }

  names
}

pub fn Piece.slot_count(self) -> Int {
  claim result >= 0 and (result > 0) == recipe.has_slot(self)
  claim result == filling.slots_in(@children)

  @children.sum(child => match child {
    :piece(inner) => inner.slot_count()
    :slot(_) => 1
  })
}

// Whether the owner's property ends up in this piece, or in one inside it.
pub fn Piece.shows(self, property: Name) -> Bool {
  claim result == recipe.binds(self, property)

  @properties.any((_, source) => source is :from(origin) and origin == property)
    or @children.any(child => child is :piece(inner) and inner.shows(property))
}
