// All of the registered components, and the rules for their fallbacks.
import server/store
import ./component { Component, Kind, Name, max_bytes }
import ./fallback { Piece }
import ./filling { places_children_once, slots_in }
import ./growth
import ./refusal { Refusal }
import ./shown

// Each component comes after all those that its fallbacks use, so fallbacks can't loop.
pub type Catalog { pub readonly components: Map<Name, Component> }
  claim every name, component in @components {
    every fallback in component.fallbacks {
      every used in fallback.mentions() { is_listed_before(@components, used, name) }
    }
  }

spec fn is_listed_before(components: Map<Name, Component>, first: Name, second: Name) -> Bool {
  components.position(first) is some(i) and components.position(second) is some(j) and i < j
}

pub Catalog is store.Row
pub Catalog is Equal

// A saved catalog is put in order as it's read, so the claim holds of that too.
pub Catalog is StandIn {
  fn stand_in(self) -> List<(Name, Component)> { (copy @components).into_list() }

  fn from_stand_in(take components: List<(Name, Component)>) -> Catalog? {
    Catalog.of(components) catch _ { return none }
  }
}

pub fn Catalog.empty() -> Catalog { Catalog { components: Map() } }

// Puts the components in order, and fails if their fallbacks loop.
fn Catalog.of(take components: List<(Name, Component)>) -> Catalog {
  claim if succeeds {
    every entry in old components { identical(result.components.get(entry.0), some(entry.1)) }
  }

  claim if succeeds {
    every name, _ in result.components {
      any entry in old components { entry.0 == name }
    }
  }

  var catalog = Catalog.empty(), waiting = components
  while not waiting.is_empty() {
    // No component is dropped: each has been added, or is still waiting.
    invariant every entry in old components { catalog.has_or_awaits(entry, waiting) }
    invariant every entry in waiting {
      any given in old components { given.0 == entry.0 }
    }

    count = waiting.size
    waiting = catalog.add_those_ready(waiting)
    if waiting.size == count {
      names = waiting.map(((name, _)) => name).join(", ")
      fail Refusal { reason: :fallback_loop, message: "the fallbacks of {names} would never end" }
    }
  }

  catalog
}

spec fn Catalog.has_or_awaits(
  self,
  entry: (Name, Component),
  waiting: [(Name, Component)],
) -> Bool {
  identical(@components.get(entry.0), some(entry.1)) or any it in waiting { identical(it, entry) }
}

// Adds each component whose fallbacks use only what's been added, and returns the others.
fn Catalog.add_those_ready(
  edit self,
  take candidates: List<(Name, Component)>,
) -> List<(Name, Component)> {
  claim every name, component in old @components {
    identical(@components.get(name), some(component))
  }

  claim every entry in old candidates { @has_or_awaits(entry, result) }
  claim every entry in result {
    any given in old candidates { given.0 == entry.0 }
  }

  claim every name, _ in @components {
    (old @components).has(name) or any entry in old candidates { entry.0 == name }
  }

  var waiting = List<(Name, Component)>()
  for (name, component) in take candidates {
    if not @components.has(name) and component.uses().all(used => @components.has(used)) {
      @components[name] = component
    } else {
      waiting.push((name, component))
    }
  }

  waiting
}

// Returns a catalog in which `name` is added or replaced. Whether it may be replaced is for
// `compatibility.check` to say first.
pub fn Catalog.including(self, name: Name, component: Component) -> Catalog {
  claim if succeeds and places_children_once(self) { places_children_once(result) }
  claim every other: Name {
    if succeeds {
      identical(
        result.components.get(other),
        if other == name { some(component) } else { @components.get(other) },
      )
    }
  }

  var components = copy @components
  components[name] = component
  for fallback in component.fallbacks { check_fallback(components, component, fallback) }

  catalog = Catalog.of(components.into_list())
  growth.check_limits(catalog)
  shown.check_size(component, max_bytes)
  catalog
}

pub fn Catalog.without(self, name: Name) -> Catalog {
  claim every other: Name {
    if succeeds {
      identical(
        result.components.get(other),
        if other == name { none } else { @components.get(other) },
      )
    }
  }

  claim every user: Name {
    if succeeds { not @falls_back_on(user, name) }
  }

  if @user_of(name) is some(user) {
    fail Refusal { reason: :in_use, message: "the fallback of {user} uses {name}" }
  }

  Catalog.of(@components.filter((other, _) => other != name).into_list())
}

// Whether each of these components comes after all those that its fallbacks use.
pub spec fn Catalog.is_in_order(self, names: [Name]) -> Bool {
  every i in 0..names.size {
    every used: Name {
      if @falls_back_on(names[i], used) {
        any j in 0..i { names[j] == used }
      }
    }
  }
}

pub spec fn Catalog.falls_back_on(self, name: Name, used: Name) -> Bool {
  @components.get(name) is some(component)
    and any fallback in component.fallbacks { fallback.mentions().has(used) }
}

// Returns these components and all that their fallbacks lead to, in the catalog's order.
pub fn Catalog.reachable_from(self, take names: Set<Name>) -> List<Name> {
  claim every name in old names {
    if @components.has(name) { result.has(name) }
  }

  claim @is_in_order(result)

  var found = List<Name>()
  for at in reverse 0..@components.size {
    invariant every name in old names { names.has(name) }
    invariant every name in found { @components.position(name) is some(i) and i >= at }
    invariant every name in names {
      if @components.position(name) is some(i) and i >= at { found.has(name) }
    }

    invariant every name in found {
      every used: Name {
        if @falls_back_on(name, used) { names.has(used) }
      }
    }

    invariant every j in 0..found.size {
      every i in 0..j { is_listed_before(@components, found[j], found[i]) }
    }

    name = @components.key_at(at)
    if names.has(name) {
      found.push(name)
      names.extend(@components.value_at(at).uses())
    }
  }

  found.reversed()
}

// Returns a component that has `name` in one of its fallbacks.
pub fn Catalog.user_of(self, name: Name) -> Name? {
  claim every user: Name {
    if result is none { not @falls_back_on(user, name) }
  }

  for user, component in @components {
    if component.uses().has(name) { return user }
  }

  none
}

fn check_fallback(components: Map<Name, Component>, owner: Component, fallback: Piece) {
  claim if succeeds { slots_in(fallback.children) <= 1 }

  slots = fallback.slot_count()
  if slots > 1 {
    fail refusal.invalid("a fallback can place the children only once")
  }

  if slots == 1 and not owner.takes_children {
    fail refusal.invalid("a fallback places children, but its component takes none")
  }

  check_piece(components, owner, fallback)
}

fn check_piece(components: Map<Name, Component>, owner: Component, piece: Piece) {
  place = "a fallback's {piece.component}"
  used = components.get(piece.component) else fail refusal.invalid("{place} isn't registered")

  var kinds = Map<Name, Kind>()
  for name, source in piece.properties {
    kinds[name] = match source {
      :value(value) => value.kind()
      :from(from) => {
        origin = owner.properties.get(from)
          else fail refusal.invalid("{place} takes {name} from {from}, which isn't a property")
        if used.properties.get(name)?.required == true and not origin.required {
          fail refusal.invalid("{place} takes the required {name} from the optional {from}")
        }

        origin.kind
      }
    }
  }

  used.check_use(place, kinds, has_children: not piece.children.is_empty())
  for child in piece.children {
    if child is :piece(inner) { check_piece(components, owner, inner) }
  }
}
