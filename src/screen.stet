// A screen as its designer composed it.
import format
import json { Json }
import ./alternative { Alternative, Offer }
import ./alternative_rules { has_alternatives, markers_in, mentions }
import ./catalog { Catalog }
import ./component { Component, Name, Value }
import ./essentials {
  contains_essential, has_component, has_need, is_or_contains_essential, screen_has_need,
}
import ./fit { alternative_fits, fits, fits_component, takes }
import ./need { Aspect, Need }
import ./order { ids_of_alternatives, ids_of_items, ids_of_parts, own_ids, part_ids }
import ./refusal
import ./shown

// Both as it's sent and as it's shown. Defaults add up to 37 KB, so a body of 128 KiB always fits.
pub const max_bytes = 192 * 1024
const max_parts = 500
const max_levels = 20
const max_alternatives = 3

pub data Part {
  id: Name,
  component: Name,
  properties: Map<Name, Value> = Map(),
  // The part has to reach the app, with its component's required properties.
  essential: Bool = false,
  // These have to reach the app too. Listing any makes the part essential.
  essential_properties: List<Name> = [],
  children: List<Part> = [],
  offer: format.Flat<Offer> = format.Flat(Offer {}),
}

// A release that can't be sent the part gets the first of these that will do.
pub fn Part.alternatives(self) -> [Alternative] { @offer.value.alternatives }

pub data Screen is Json { root: Part }

// Fails unless every part fits its component, and the screen is within the limits.
pub fn Screen.check(self, catalog: Catalog) {
  claim if succeeds { fits(@root, catalog) }
  claim every id: Name {
    if succeeds { part_ids(@root).count_of(id) <= 1 }
  }

  var ids = Set<Name>()
  @root.check(catalog, 1, edit ids)
  shown.check_size(self, max_bytes)
}

fn Part.check(self, catalog: Catalog, level: Int, edit ids: Set<Name>) {
  claim if succeeds { fits(self, catalog) }
  claim if succeeds { adds_once(old ids, part_ids(self), ids) }

  count_part(@id, level, edit ids)
  place = "part {@id}'s {@component}"
  used = fitting_component(catalog, place, @component, @properties, not @children.is_empty())

  for name in @essential_properties {
    if not @properties.has(name) {
      fail refusal.invalid("{place} doesn't set its essential {name}")
    }
  }

  prove fits_component(self, used)
  @check_alternatives(catalog, used.takes_children, level, edit ids)

  // The children stand at the deepest level that any alternative would put them.
  depth = @alternatives().filter_map(it => it.marker_depth()).max() else 1
  for at, child in @children {
    invariant adds_once(
      old ids,
      [@id] + ids_of_alternatives(@alternatives()) + ids_of_parts(@children[..at]),
      ids,
    )

    child.check(catalog, level + depth, edit ids)
  }
}

fn Part.check_alternatives(
  self,
  catalog: Catalog,
  takes_children: Bool,
  level: Int,
  edit ids: Set<Name>,
) {
  claim if succeeds {
    every it in @alternatives() {
      markers_in(it.children) <= (if takes_children { 1 } else { 0 })
        and alternative_fits(it, catalog)
    }
  }

  claim if succeeds {
    adds_once(old ids, ids_of_alternatives(@alternatives()), ids)
  }

  if @alternatives().size > max_alternatives {
    fail refusal.invalid("part {@id} has more than {max_alternatives} alternatives")
  }

  for alternative in @alternatives() {
    markers = alternative.marker_count()
    if markers > 1 {
      fail refusal.invalid("alternative {alternative.id} can place the children only once")
    }

    if markers == 1 and not takes_children {
      fail refusal.invalid(
        "alternative {alternative.id} places children, but part {@id} takes none"
      )
    }

    check_alternative(alternative, catalog, level, edit ids)
  }
}

fn check_alternative(part: Alternative, catalog: Catalog, level: Int, edit ids: Set<Name>) {
  claim if succeeds { alternative_fits(part, catalog) }
  claim if succeeds { adds_once(old ids, own_ids(part), ids) }

  count_part(part.id, level, edit ids)
  place = "part {part.id}'s {part.component}"
  _ = fitting_component(
    catalog,
    place,
    part.component,
    part.properties,
    not part.children.is_empty(),
  )

  if part.essential or not part.essential_properties.is_empty() {
    fail refusal.invalid("part {part.id} is in an alternative, so it can't be essential")
  }

  if not part.offer.value.alternatives.is_empty() {
    fail refusal.invalid("part {part.id} is in an alternative, so it can't have any of its own")
  }

  for at, child in part.children {
    invariant adds_once(old ids, [part.id] + ids_of_items(part.children[..at]), ids)

    if child is :part(inner) { check_alternative(inner, catalog, level + 1, edit ids) }
  }
}

// Adds a part's id, and fails unless it's new and the screen has room for it at this level.
fn count_part(id: Name, level: Int, edit ids: Set<Name>) {
  if level > max_levels {
    fail refusal.invalid("a screen has at most {max_levels} levels")
  }

  if ids.has(id) { fail refusal.invalid("two parts have the id {id}") }
  ids.add(id)
  if ids.size > max_parts {
    fail refusal.invalid("a screen has at most {max_parts} parts")
  }
}

// Returns the component, and fails unless it can be given these values.
fn fitting_component(
  catalog: Catalog,
  place: Str,
  name: Name,
  values: Map<Name, Value>,
  has_children: Bool,
) -> read Component {
  claim if succeeds {
    identical(catalog.components.get(name), some(result)) and takes(result, values, has_children)
  }

  used = catalog.components.get(name) else fail refusal.invalid("{place} isn't registered")
  kinds = Map.of_pairs(values.map((key, value) => (key, value.kind())))
  used.check_use(place, kinds, has_children)
  used
}

// Whether `after` is `before` with these ids, each of which is new and is listed once.
spec fn adds_once(before: Set<Name>, added: [Name], after: Set<Name>) -> Bool {
  every id: Name {
    if before.has(id) {
      after.has(id) and added.count_of(id) == 0
    } else {
      added.count_of(id) == if after.has(id) { 1 } else { 0 }
    }
  }
}

// The components that its parts and their alternatives use.
pub fn Screen.components(self) -> Set<Name> {
  claim every name: Name { result.has(name) == has_component(@root, name) }

  var names = Set<Name>()
  @root.add_components(edit names)
  names
}

// The same for some of a screen's parts.
pub fn components_of(parts: [read Part]) -> Set<Name> {
  claim every name: Name {
    result.has(name) == any part in parts { has_component(part, name) }
  }

  var names = Set<Name>()
  for part in parts { part.add_components(edit names) }
  names
}

fn Part.add_components(self, edit names: Set<Name>) {
  claim every name: Name {
    names.has(name) == ((old names).has(name) or has_component(self, name))
  }

  names.add(@component)
  for alternative in @alternatives() { alternative.add_components(edit names) }
  for at, child in @children {
    invariant every name: Name {
      names.has(name)
        == ((old names).has(name)
          or name == @component
          or (any it in @alternatives() { mentions(it, name) })
          or any i in 0..at { has_component(@children[i], name) })
    }

    child.add_components(edit names)
  }
}

pub fn Part.is_essential(self) -> Bool { @essential or not @essential_properties.is_empty() }

pub fn Part.is_or_contains_essential(self) -> Bool {
  claim result == is_or_contains_essential(self)

  @is_essential() or @children.any(child => child.is_or_contains_essential())
}

// Whether there's an essential part inside this one, at any depth.
pub fn Part.contains_essential(self) -> Bool {
  claim result == contains_essential(self)

  @children.any(child => child.is_or_contains_essential())
}

// Whether the part has alternatives, or one inside it has.
pub fn Part.has_alternatives(self) -> Bool {
  claim result == has_alternatives(self)

  not @alternatives().is_empty() or @children.any(child => child.has_alternatives())
}

pub data PartNeed { part: Name, need: Need }

// What the screen needs if no alternative is used. It always needs its root, or there would be
// nothing to send.
pub fn Screen.needs(self) -> List<PartNeed> {
  claim every it in result { screen_has_need(self, it.need) }
  claim every need: Need {
    if screen_has_need(self, need) {
      any it in result { it.need == need }
    }
  }

  var needs = @root.needs()
  needs.push(@root.need(:presence))
  needs
}

pub fn Screen.distinct_needs(self) -> List<Need> {
  claim every need: Need { result.has(need) == screen_has_need(self, need) }

  Set.of(@needs().map(it => it.need)).keys()
}

fn Part.needs(self) -> List<PartNeed> {
  claim (result.size > 0) == is_or_contains_essential(self)
  claim every it in result { has_need(self, it.need) }
  claim every need: Need {
    if has_need(self, need) {
      any it in result { it.need == need }
    }
  }

  var needs = List<PartNeed>()
  for at, child in @children {
    invariant (needs.size > 0) == any i in 0..at { is_or_contains_essential(@children[i]) }
    invariant every need: Need {
      every i in 0..at {
        if has_need(@children[i], need) {
          any it in needs { it.need == need }
        }
      }
    }

    needs.append(child.needs())
  }

  if not needs.is_empty() { needs.push(@need(:children)) }
  if @is_essential() { needs.push(@need(:required_properties)) }
  for name in @essential_properties { needs.push(@need(:property(name))) }
  needs
}

fn Part.need(self, take aspect: Aspect) -> PartNeed {
  PartNeed { part: @id, need: Need { component: @component, aspect } }
}
