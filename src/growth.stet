// How large a fallback's finished tree can be, if each piece either stays or takes any one of its
// own fallbacks, and the limits on that.
import ./catalog { Catalog }
import ./component { Name }
import ./fallback { Piece }
import ./refusal

// A fallback that uses another multiplies the size of a reply, so these limit how far one component
// can grow. With the limit on a screen's depth, a reply is at most 240 components deep.
const max_fallback_size = 200
const max_fallback_depth = 12

// Fails if any component's fallbacks could grow past the limits.
pub fn check_limits(catalog: Catalog) {
  var growths = Map<Name, Growth>()
  for name, component in catalog.components {
    var most = Growth {}
    for fallback in component.fallbacks { most = most.max_with(Growth.of(fallback, growths)) }

    if most.size > max_fallback_size {
      fail refusal.invalid("{name} could grow to over {max_fallback_size} pieces and properties")
    }

    if most.depth > max_fallback_depth {
      fail refusal.invalid("{name} could grow to over {max_fallback_depth} levels")
    }

    growths[name] = most
  }
}

// The most that a tree can grow to while its slot is empty. Its size counts pieces and their
// properties. Each number may come from a different choice of fallbacks.
data Growth { size: Int = 0, depth: Int = 0, slot: Surroundings? = none }

// The most that can be around a slot, by the choices that don't drop it.
data Surroundings { size: Int, levels_above: Int }

// `replaced` has what each component grows to by its fallbacks.
fn Growth.of(piece: Piece, replaced: Map<Name, Growth>) -> Growth {
  var inside = Growth {}
  for child in piece.children {
    inside = inside.beside(match child {
      :piece(inner) => Growth.of(inner, replaced)
      :slot(_) => Growth { slot: Surroundings { size: 0, levels_above: 0 } }
    })
  }

  size = 1 + piece.properties.size
  staying = Growth { size, depth: 1, slot: Surroundings { size, levels_above: 1 } }
  staying.max_with(replaced[piece.component]).around(inside)
}

// The most that either can grow to.
fn Growth.max_with(self, other: Growth) -> Growth {
  slot = if @slot is some(own) and other.slot is some(its) {
    some(Surroundings {
      size: max(own.size, its.size),
      levels_above: max(own.levels_above, its.levels_above),
    })
  } else {
    @slot else other.slot
  }

  Growth { size: max(@size, other.size), depth: max(@depth, other.depth), slot }
}

// A fallback has at most one slot, so at most one of the two has it.
fn Growth.beside(self, other: Growth) -> Growth {
  Growth {
    size: @size + other.size,
    depth: max(@depth, other.depth),
    slot: @slot.map(it => Surroundings { ..it, size: it.size + other.size })
      else other.slot.map(it => Surroundings { ..it, size: it.size + @size }),
  }
}

// With `inside` in its slot, if it has one.
fn Growth.around(self, inside: Growth) -> Growth {
  outer = @slot else return self
  Growth {
    size: max(@size, outer.size + inside.size),
    depth: max(@depth, outer.levels_above + inside.depth),
    slot: inside.slot.map(it => Surroundings {
      size: outer.size + it.size,
      levels_above: outer.levels_above + it.levels_above,
    }),
  }
}
