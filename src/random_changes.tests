// Draws random changes for comparisons.tests. Most fit what's already registered, so that many
// are accepted, and the rest have one thing wrong.
import format
import json
import random { Rng }
import ./alternative { Alternative, Item, Offer }
import ./component { Component, Kind, Name, Property, Value }
import ./fallback { Child, Piece, Source }
import ./release { Platform, Release, Span, Support, Version }
import ./screen { Part, Screen }

pub type Change =
  | put_release(Release, Bool)
  | remove_release(Release)
  | put_screen(Name, Screen)
  | remove_screen(Name)
  | put_component(Name, Component)
  | remove_component(Name)

pub fn Change.label(self) -> Text {
  match self {
    :put_release(_, _) => "put_release"
    :remove_release(_) => "remove_release"
    :put_screen(_, _) => "put_screen"
    :remove_screen(_) => "remove_screen"
    :put_component(_, _) => "put_component"
    :remove_component(_) => "remove_component"
  }
}

const names: List<Name> = ["W", "X", "Y", "Z"]
const keys: List<Name> = ["a", "b", "c", "d"]

// From oldest to newest. Each of the three numbers decides the order of some two of these.
pub const versions: List<Version> = [
  Version { major: 0 },
  Version { major: 1, minor: 2, patch: 9 },
  Version { major: 1, minor: 2, patch: 10 },
  Version { major: 1, minor: 10 },
  Version { major: 2, patch: 11 },
  Version { major: 2, minor: 1 },
  Version { major: 10 },
]

pub fn every_release() -> List<Release> {
  Platform.all.flat_map(platform => versions.map(version => Release { platform, version }))
}

fn pick<T: Copy>(edit rng: Rng, choices: [T]) -> T { choices[rng.below(choices.size)] }
fn one_in(edit rng: Rng, count: Int) -> Bool { rng.below(count) == 0 }

fn random_span(edit rng: Rng) -> Span? {
  if one_in(edit rng, 10) { return none }
  from = if one_in(edit rng, 2) { 0 } else { rng.below(versions.size - 1) }
  before: Version? = if one_in(edit rng, 4) { pick(edit rng, versions[from + 1..]) } else { none }
  Span { from: versions[from], before }
}

fn random_support(edit rng: Rng) -> Support {
  Support { ios: random_span(edit rng), android: random_span(edit rng) }
}

fn random_kind(edit rng: Rng) -> Kind { pick(edit rng, [Kind.text, :number, :boolean, :boolean]) }

// There are few values, so that a lost one is often equal to one that's kept.
fn random_value(edit rng: Rng, kind: Kind) -> Value {
  json.decode<Value>(match kind {
    :text => pick(edit rng, [`"x"`, `"true"`])
    :number => pick(edit rng, ["1", "1.50"])
    :boolean => pick(edit rng, ["true", "false"])
  })
}

fn random_property(edit rng: Rng) -> Property {
  kind = random_kind(edit rng)
  match rng.below(3) {
    0 => Property { kind, required: true }
    1 => Property { kind }
    else => Property { kind, releases: random_support(edit rng) }
  }
}

// Draws things that use the components registered so far.
data Palette { components: Map<Name, Component> }

fn Palette.choose(self, edit rng: Rng) -> (Name, Component) {
  is_any = @components.is_empty() or one_in(edit rng, 50)
  name = if is_any { pick(edit rng, names) } else { pick(edit rng, @components.keys()) }
  (name, @components.get(name) else Component { releases: Support {} })
}

fn Palette.piece(self, edit rng: Rng, owner: Component) -> Piece {
  (name, used) = @choose(edit rng)
  var piece = Piece { component: name }
  for key, property in used.properties {
    if one_in(edit rng, if property.required { 50 } else { 5 }) { continue }
    origins = owner.properties.filter((_, origin) => {
      origin.kind == property.kind and (origin.required or not property.required)
    })

    piece.properties[key] = if origins.is_empty() or one_in(edit rng, 6) {
      :value(random_value(edit rng, property.kind))
    } else {
      :from(pick(edit rng, origins.keys()))
    }
  }

  if one_in(edit rng, 30) {
    piece.properties[pick(edit rng, keys)] = :from(pick(edit rng, keys))
  }

  piece
}

// Puts the child somewhere in the piece, nearly always inside a component that takes children.
fn Palette.place(self, edit rng: Rng, edit piece: Piece, child: Child) {
  at = rng.below(piece.children.size + 1)
  if at < piece.children.size and edit piece.children[at] is :piece(inner) and one_in(edit rng, 2) {
    return @place(edit rng, edit inner, child)
  }

  if @components.get(piece.component)?.takes_children == true or one_in(edit rng, 30) {
    piece.children.insert(at, child)
  }
}

// Has up to three pieces, and usually a slot if its owner takes children.
fn Palette.fallback(self, edit rng: Rng, owner: Component) -> Piece {
  var root = @piece(edit rng, owner)
  for _ in 0..rng.below(3) {
    inner = @piece(edit rng, owner)
    @place(edit rng, edit root, :piece(inner))
  }

  usual = if owner.takes_children and not one_in(edit rng, 5) { 1 } else { 0 }
  slots = if one_in(edit rng, 30) { usual + 1 } else { usual }
  for _ in 0..slots { @place(edit rng, edit root, :slot(:children)) }
  root
}

// Usually an edit to one thing about the component, since few others are allowed once it's in use.
fn Palette.component(self, edit rng: Rng, name: Name) -> Component {
  var component = Component { releases: random_support(edit rng) }
  if @components.get(name) is some(current) and not one_in(edit rng, 8) {
    component = current
    key = pick(edit rng, keys)
    match rng.below(10) {
      0 => component.takes_children = not component.takes_children
      1 => component.properties.swap_remove(key)
      2 => component.properties[key] = random_property(edit rng)
      3 | 4 => {
        drawn = random_property(edit rng)
        kind = current.properties.get(key)?.kind else drawn.kind
        component.properties[key] = Property { ..drawn, kind }
      }
      5 | 6 => component.releases = random_support(edit rng)
      else => {}
    }

    if component != current and not one_in(edit rng, 4) { return component }
  } else {
    component.takes_children = not one_in(edit rng, 4)
    for key in keys {
      if not one_in(edit rng, 3) { component.properties[key] = random_property(edit rng) }
    }
  }

  others = Palette { components: @components.filter((it, _) => it != name or one_in(edit rng, 10)) }
  fallbacks = List.filled_by(rng.below(3), _ => others.fallback(edit rng, component))
  Component { ..component, fallbacks }
}

fn Palette.part(self, edit rng: Rng, id: Name) -> Part {
  (name, used) = @choose(edit rng)
  var part = Part { id, component: name, essential: one_in(edit rng, 6) }
  for key, property in used.properties {
    if one_in(edit rng, if property.required { 50 } else { 4 }) { continue }
    part.properties[key] = random_value(edit rng, property.kind)
    if one_in(edit rng, 15) { part.essential_properties.push(key) }
  }

  match rng.below(60) {
    0 => part.properties[pick(edit rng, keys)] = :text("x")
    1 => part.essential_properties.push(pick(edit rng, keys))
    2 => part.id = "p0"
    else => {}
  }

  if used.takes_children or one_in(edit rng, 30) {
    for number in 0..rng.below(4 - id.size + 1) {
      part.children.push(@part(edit rng, "{id}{number}"))
    }
  }

  if one_in(edit rng, 3) {
    count = if one_in(edit rng, 40) { 4 } else { 1 + rng.below(3) }
    alternatives = List.filled_by(count, number => {
      @alternative(edit rng, "{id}-{number}", used.takes_children)
    })

    part.offer = format.Flat(Offer { alternatives })
  }

  part
}

// Has up to three parts, and usually a marker if its original takes children.
fn Palette.alternative(self, edit rng: Rng, id: Name, takes_children: Bool) -> Alternative {
  var root = @alternative_part(edit rng, id)
  for number in 0..rng.below(3) {
    inner = @alternative_part(edit rng, "{id}{number}")
    @insert(edit rng, edit root, :part(inner))
  }

  usual = if takes_children and not one_in(edit rng, 5) { 1 } else { 0 }
  markers = if one_in(edit rng, 60) { usual + 1 } else { usual }
  for _ in 0..markers { @insert(edit rng, edit root, :marker(:children)) }
  root
}

// A screen has many of these, so each is seldom wrong.
fn Palette.alternative_part(self, edit rng: Rng, id: Name) -> Alternative {
  component = pick(edit rng, if @components.is_empty() { names } else { @components.keys() })
  var part = Alternative { id, component }
  for key, property in @components.get(component)?.properties else Map() {
    if property.required or one_in(edit rng, 2) {
      part.properties[key] = random_value(edit rng, property.kind)
    }
  }

  match rng.below(300) {
    0 => part.properties[pick(edit rng, keys)] = :text("x")
    1 => part.properties.clear()
    2 => part.component = pick(edit rng, names)
    3 => part.id = "p0"
    4 => part.essential = true
    5 => part.essential_properties = part.properties.keys()
    6 => part.offer = format.Flat(Offer { alternatives: [Alternative { ..part, id: "{id}-" }] })
    else => {}
  }

  part
}

// Puts the item somewhere in the alternative, nearly always inside a part that takes children.
fn Palette.insert(self, edit rng: Rng, edit part: Alternative, item: Item) {
  at = rng.below(part.children.size + 1)
  if at < part.children.size and edit part.children[at] is :part(inner) and one_in(edit rng, 2) {
    return @insert(edit rng, edit inner, item)
  }

  if @components.get(part.component)?.takes_children == true or one_in(edit rng, 60) {
    part.children.insert(at, item)
  }
}

pub fn random_fallback(edit rng: Rng, components: Map<Name, Component>, owner: Component) -> Piece {
  Palette { components }.fallback(edit rng, owner)
}

pub fn random_screen(edit rng: Rng, components: Map<Name, Component>) -> Screen {
  Screen { root: Palette { components }.part(edit rng, "p") }
}

pub fn random_change(edit rng: Rng, components: Map<Name, Component>) -> Change {
  palette = Palette { components }
  release = pick(edit rng, every_release())
  screen_name: Name = pick(edit rng, ["one", "two"])
  name = pick(edit rng, names)
  match rng.below(16) {
    0 | 1 => :put_release(release, one_in(edit rng, 2))
    2 => :remove_release(release)
    3..=6 => :put_screen(screen_name, random_screen(edit rng, components))
    7 => :remove_screen(screen_name)
    8 => :remove_component(name)
    else => :put_component(name, palette.component(edit rng, name))
  }
}
