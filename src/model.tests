// Makes random changes to a State, and compares it with a slow model that's written from the spec.
// The model shares the program's data types, and calls none of its functions.
import random { Rng }
import ./component { Component, Name, Property, Value }
import ./coverage
import ./fallback { Child, Piece, Source }
import ./losses
import ./refusal { Reason, Refusal }
import ./release { Platform, RecordedRelease, Release, Span, Standing, Support, Version }
import ./rewrite { Node }
import ./screen { Part, Screen }
import ./state { State }

data Model {
  components: Map<Name, Component> = Map(),
  supported: Map<Release, Bool> = Map(),
  screens: Map<Name, Screen> = Map(),
}

fn understands(support: Support, release: Release) -> Bool {
  span = (if release.platform is :ios { support.ios } else { support.android }) else return false
  span.from.major <= release.version.major < (span.before?.major else 100)
}

// Draws a component by trying its fallbacks directly, with no plan.
fn Model.draw(
  self,
  release: Release,
  name: Name,
  values: Map<Name, Value>,
  children: [Node],
) -> Node? {
  component = @components[name]
  if understands(component.releases, release) {
    properties = values.filter((key, _) => {
      understands(component.properties[key].releases else component.releases, release)
    })

    return Node { component: name, properties, children }
  }

  component.fallbacks.filter_map(piece => @draw_piece(release, piece, values, children)).first()
}

fn Model.draw_piece(
  self,
  release: Release,
  piece: Piece,
  values: Map<Name, Value>,
  placed: [Node],
) -> Node? {
  var own = Map<Name, Value>(), children = List<Node>()
  for key, source in piece.properties {
    if source is :value(fixed) { own[key] = fixed }
    if source is :from(origin) and values.has(origin) { own[key] = values[origin] }
  }

  for child in piece.children {
    match child {
      :piece(inner) => children.push(try @draw_piece(release, inner, values, placed))
      :slot(_) => children.extend(placed)
    }
  }

  @draw(release, piece.component, own, children)
}

fn Model.draw_part(self, release: Release, part: Part) -> Node? {
  children = part.children.filter_map(child => @draw_part(release, child))
  Node { ..try @draw(release, part.component, part.properties, children), id: part.id }
}

fn parts_in(part: Part) -> List<Part> { [part] + part.children.flat_map(child => parts_in(child)) }
fn nodes_in(node: Node) -> List<Node> { [node] + node.children.flat_map(child => nodes_in(child)) }

// No two values on a screen are equal, so a property survives just if its value is somewhere.
fn has_value(nodes: [Node], value: Value) -> Bool {
  nodes.any(node => node.properties.values().has(value))
}

// Returns none if an essential part is missing from what would be drawn.
fn Model.reply(self, release: Release, screen: Screen) -> Node? {
  root = try @draw_part(release, screen.root)
  nodes = nodes_in(root)
  for part in parts_in(screen.root) {
    if not part.essential and part.essential_properties.is_empty() { continue }
    if not nodes.any(node => node.id == part.id) { return none }
    for key in part.essential_properties + ["a"] {
      if not has_value(nodes, part.properties[key]) { return none }
    }
  }

  root
}

// Without a loop, no chain of fallbacks is longer than the number of components.
fn Model.has_chain(self, name: Name, length: Int) -> Bool {
  length == 0 or @components[name].fallbacks.any(piece => @piece_has_chain(piece, length - 1))
}

fn Model.piece_has_chain(self, piece: Piece, length: Int) -> Bool {
  @has_chain(piece.component, length)
    or piece.children.any(child => child is :piece(inner) and @piece_has_chain(inner, length))
}

fn Model.refusal(self) -> Reason? {
  if names.any(name => @has_chain(name, names.size)) { return :fallback_loop }
  for release, is_supported in @supported {
    if is_supported and @screens.any((_, screen) => @reply(release, screen) is none) {
      return :essential_lost
    }
  }

  none
}

// Every component takes children, and has the required property a and the optional b and c.
const names: List<Name> = ["W", "X", "Y", "Z"]
const keys: List<Name> = ["a", "b", "c"]

fn pick(edit rng: Rng, choices: [Name]) -> Name { choices[rng.below(choices.size)] }

fn random_span(edit rng: Rng) -> Span? {
  if rng.below(10) == 0 { return none }
  from = if rng.below(2) == 0 { 0 } else { rng.below(6) }
  before: Version? = if rng.below(4) == 0 {
    Version { major: from + 1 + rng.below(5) }
  } else {
    none
  }

  Span { from: Version { major: from }, before }
}

fn random_support(edit rng: Rng) -> Support {
  Support { ios: random_span(edit rng), android: random_span(edit rng) }
}

fn random_sources(edit rng: Rng) -> Map<Name, Source> {
  fixed = Source.value(:text("fixed"))
  var sources = Map<Name, Source>()
  sources["a"] = if rng.below(4) == 0 { fixed } else { :from("a") }
  for key in keys[1..] {
    if rng.below(3) > 0 { sources[key] = :from(pick(edit rng, keys)) }
  }

  sources
}

// Has up to three pieces, and usually a slot in one of them.
fn random_fallback(edit rng: Rng) -> Piece {
  pool = [pick(edit rng, names), pick(edit rng, names)]
  var pieces = List.filled_by(1 + rng.below(3), _ => {
    Piece { component: pick(edit rng, pool), properties: random_sources(edit rng) }
  })

  var root = pieces.remove(0)
  holder = rng.below(pieces.size + 3)
  if holder < pieces.size { pieces[holder].children.push(:slot(:children)) }
  root.children = pieces.map(piece => Child.piece(piece))
  if holder > pieces.size {
    root.children.insert(rng.below(pieces.size + 1), :slot(:children))
  }

  root
}

fn random_component(edit rng: Rng, fallback_count: Int) -> Component {
  var properties = Map<Name, Property>()
  properties["a"] = Property { kind: :text, required: true }
  properties["b"] = Property { kind: :text }
  properties["c"] = Property { kind: :text, releases: random_support(edit rng) }
  releases = random_support(edit rng)
  fallbacks = List.filled_by(fallback_count, _ => random_fallback(edit rng))
  Component { releases, properties, takes_children: true, fallbacks }
}

fn random_part(edit rng: Rng, id: Name) -> Part {
  var part = Part { id, component: pick(edit rng, names), essential: rng.below(8) == 0 }
  for key in keys {
    if key != "a" and rng.below(3) == 0 { continue }
    part.properties[key] = :text("{id}.{key}")
    if rng.below(25) == 0 { part.essential_properties.push(key) }
  }

  for number in 0..rng.below(4 - id.size + 1) {
    part.children.push(random_part(edit rng, "{id}{number}"))
  }

  part
}

fn every_release() -> List<Release> {
  Platform.all.flat_map(platform => List.filled_by(7, major => Release {
    platform,
    version: Version { major },
  }))
}

fn change_both(edit rng: Rng, edit state: State, edit model: Model) {
  match rng.below(4) {
    0 => {
      (release, supported) = (every_release()[rng.below(14)], rng.below(2) == 0)
      model.supported[release] = supported
      state.put_release(release, Standing { supported, customers: 1 })
    }
    1 => {
      (name, screen) = (pick(edit rng, ["one", "two"]), Screen { root: random_part(edit rng, "p") })
      model.screens[name] = screen
      state.put_screen(name, screen)
    }
    else => {
      (name, count) = (pick(edit rng, names), rng.below(3))
      component = random_component(edit rng, count)
      model.components[name] = component
      state.put_component(name, component)
    }
  }
}

fn check_screen(state: State, model: Model, screen: Screen) {
  releases =
    every_release().map(it => RecordedRelease(it, Standing { supported: false, customers: 1 }))
  groups = losses.by_group(screen, state.catalog, releases)
  expect groups.sum(group => group.customers) == releases.size
  parts = parts_in(screen.root)

  for group in groups {
    for member in group.releases {
      release = Release { platform: member.platform, version: member.version }
      expected = model.reply(release, screen)
      expect rewrite.for_release(screen, state.catalog, release) == expected
      expect group.losses.essential.is_empty() == (expected is not none)
      expect (coverage.find_shortfall(screen.distinct_needs(), state.catalog, [release]) is none)
        == (expected is not none)

      nodes = model.draw_part(release, screen.root).map(root => nodes_in(root)) else []
      kept = parts.filter(part => nodes.any(node => node.id == part.id))
      expect group.losses.dropped_parts
        == parts.filter(part => not kept.has(part)).map(part => part.id)
      expect group.losses.rebuilt_parts
        == kept
          .filter(part => not understands(model.components[part.component].releases, release))
          .map(part => part.id)
      expect group.losses.dropped_properties.map(it => Value.text("{it.part}.{it.property}"))
        == kept
          .flat_map(part => part.properties.values())
          .filter(value => not has_value(nodes, value))
    }
  }
}

test "refusals, replies and reports all agree with the model" (seed: u64) {
  set_time_limit(120s)
  var rng = random.new(seed), state = State {}, model = Model {}
  for name in names {
    model.components[name] = random_component(edit rng, 0)
    state.put_component(name, model.components[name])
  }

  for _ in 0..60 {
    var next_state = copy state, next_model = copy model, refused: Reason? = none
    change_both(edit rng, edit next_state, edit next_model) catch Refusal(it) {
      refused = it.reason
    }

    expect refused == next_model.refusal()
    if refused is none { (state, model) = (next_state, next_model) }
  }

  for _, screen in model.screens { check_screen(state, model, screen) }
}
