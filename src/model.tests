// A slow model of the service, written from the spec. It shares the program's data types, and calls
// none of its functions. comparisons.tests holds the program to it.
import format
import ./alternative { Alternative, Item, Offer }
import ./component { Component, Kind, Name, Value }
import ./fallback { Piece }
import ./random_changes { Change, versions }
import ./refusal { Reason }
import ./release { Release, Support, Version }
import ./rewrite { Node }
import ./screen { Part, Screen }

pub data Model {
  components: Map<Name, Component> = Map(),
  supported: Map<Release, Bool> = Map(),
  screens: Map<Name, Screen> = Map(),
}

fn age(version: Version) -> Int { versions.find(version) else panic("an unlisted version") }

pub fn understands(support: Support, release: Release) -> Bool {
  span = (if release.platform is :ios { support.ios } else { support.android }) else return false
  age(span.from) <= age(release.version) < (span.before.map(end => age(end)) else versions.size)
}

// Draws a component by trying its fallbacks directly, with no plan.
pub fn Model.draw(
  self,
  release: Release,
  name: Name,
  values: Map<Name, Value>,
  children: [Node],
) -> Node? {
  component = @components[name]
  if understands(component.releases, release) {
    properties = values.filter((key, _) => {
      understands(component.properties[key].releases else component.releases, release)
    })

    return Node { component: name, properties, children }
  }

  component.fallbacks.filter_map(piece => @draw_piece(release, piece, values, children)).first()
}

pub fn Model.draw_piece(
  self,
  release: Release,
  piece: Piece,
  values: Map<Name, Value>,
  placed: [Node],
) -> Node? {
  var own = Map<Name, Value>(), children = List<Node>()
  for key, source in piece.properties {
    if source is :value(fixed) { own[key] = fixed }
    if source is :from(origin) and values.has(origin) { own[key] = values[origin] }
  }

  for child in piece.children {
    match child {
      :piece(inner) => children.push(try @draw_piece(release, inner, values, placed))
      :slot(_) => children.extend(placed)
    }
  }

  @draw(release, piece.component, own, children)
}

fn Model.draw_part(self, release: Release, part: Part) -> Node? {
  children = part.children.filter_map(child => @draw_part(release, child))
  if @choose(release, part) is some(at) {
    return @draw_alternative(release, alternatives_of(part)[at], children)
  }

  Node { ..try @draw(release, part.component, part.properties, children), id: part.id }
}

// Draws as much of it as the release can.
fn Model.draw_alternative(self, release: Release, part: Alternative, placed: [Node]) -> Node? {
  var children = List<Node>()
  for child in part.children {
    if child is :marker(_) { children.extend(placed) }
    if child is :part(inner) and @draw_alternative(release, inner, placed) is some(node) {
      children.push(node)
    }
  }

  Node { ..try @draw(release, part.component, part.properties, children), id: part.id }
}

// Whether the release can draw the part itself, and nothing essential in it is lost.
fn Model.can_have(self, release: Release, original: Part) -> Bool {
  part = labeled(original)
  children = part.children.filter_map(child => @draw_part(release, child))
  @is_enough(release, part, children)
}

fn Model.is_enough(self, release: Release, part: Part, children: [Node]) -> Bool {
  @draw(release, part.component, part.properties, children) is some(itself)
    and @keeps_essentials(part, nodes_in(Node { ..itself, id: part.id }))
}

// Which alternative the release gets, if any. It draws each in turn, and looks at what arrives.
pub fn Model.choose(self, release: Release, original: Part) -> Int? {
  if alternatives_of(original).is_empty() { return none }
  part = labeled(original)
  children = part.children.filter_map(child => @draw_part(release, child))
  if @is_enough(release, part, children) { return none }

  try alternatives_of(part).find_where(alternative => {
    nodes = nodes_in(@draw_alternative(release, alternative, children) else return false)
    own_parts(alternative).all(it => {
      has_id(nodes, it.id) and it.properties.values().all(value => has_value(nodes, value))
    }) and part.children.all(child => @keeps_essentials(child, nodes))
  })
}

pub fn parts_in(part: Part) -> List<Part> {
  [part] + part.children.flat_map(child => parts_in(child))
}

pub fn nodes_in(node: Node) -> List<Node> {
  [node] + node.children.flat_map(child => nodes_in(child))
}

fn pieces_in(piece: Piece) -> List<Piece> {
  [piece] + piece.children.flat_map(child => if child is :piece(it) { pieces_in(it) } else { [] })
}

pub fn alternatives_of(part: Part) -> [Alternative] { part.offer.value.alternatives }

// An alternative's own parts.
fn own_parts(part: Alternative) -> List<Alternative> {
  [part] + part.children.flat_map(child => if child is :part(it) { own_parts(it) } else { [] })
}

// The parts of all of the screen's alternatives.
fn spare_parts(screen: Screen) -> List<Alternative> {
  parts_in(screen.root).flat_map(part => alternatives_of(part).flat_map(it => own_parts(it)))
}

pub fn label(part: Name, key: Name) -> Value { :text("{part}.{key}") }

// Replaces each value with a label of its own, so that an equal value can't pass for a lost one.
pub fn labeled(part: Part) -> Part {
  properties = Map.of(part.properties.keys(), key => (key, label(part.id, key)))
  children = part.children.map(child => labeled(child))
  alternatives = alternatives_of(part).map(it => labeled_alternative(it))
  Part { ..part, properties, children, offer: format.Flat(Offer { alternatives }) }
}

fn labeled_alternative(part: Alternative) -> Alternative {
  properties = Map.of(part.properties.keys(), key => (key, label(part.id, key)))
  children = part.children.map(child => {
    if child is :part(inner) { Item.part(labeled_alternative(inner)) } else { child }
  })

  Alternative { ..part, properties, children }
}

pub fn Model.labeled_nodes(self, release: Release, screen: Screen) -> List<Node> {
  @draw_part(release, labeled(screen.root)).map(root => nodes_in(root)) else []
}

pub fn has_id(nodes: [Node], id: Name) -> Bool { nodes.any(node => node.id == id) }

pub fn has_value(nodes: [Node], value: Value) -> Bool {
  nodes.any(node => node.properties.values().has(value))
}

// The properties that the part has to reach the app with.
fn Model.vital_keys(self, part: Part) -> List<Name> {
  if not part.essential and part.essential_properties.is_empty() { return [] }
  required = @components[part.component].properties.filter((_, it) => it.required).keys()
  part.essential_properties + required
}

// Whether these labeled nodes have each essential part in `tree`, or else an alternative of it.
fn Model.keeps_essentials(self, tree: Part, nodes: [Node]) -> Bool {
  parts_in(tree).all(part => {
    (not part.essential and part.essential_properties.is_empty())
      or alternatives_of(part).any(it => has_id(nodes, it.id))
      or (has_id(nodes, part.id)
        and @vital_keys(part).all(key => has_value(nodes, label(part.id, key))))
  })
}

// Returns none if an essential part is missing from what would be drawn.
pub fn Model.reply(self, release: Release, screen: Screen) -> Node? {
  if not @keeps_essentials(screen.root, @labeled_nodes(release, screen)) { return none }
  @draw_part(release, screen.root)
}

pub fn Model.base(self, release: Release) -> Release? {
  below = @supported.keys().filter(it => {
    it.platform == release.platform
      and it.version.major == release.version.major
      and it.version.minor == release.version.minor
      and age(it.version) < age(release.version)
  })

  below.max_by(it => age(it.version))
}

// Why another release's tree may not suit this one. It has a component or a property that the
// release doesn't know, or else an alternative of a part that it can have.
pub type Mismatch = unknown_content | needless_alternative

pub fn Model.mismatch(self, release: Release, screen: Screen, root: Node) -> Mismatch? {
  nodes = nodes_in(root)
  for node in nodes {
    component = @components[node.component]
    own = node.properties.keys().filter_map(key => component.properties[key].releases)
    if not ([component.releases] + own).all(it => understands(it, release)) {
      return :unknown_content
    }
  }

  for part in parts_in(screen.root) {
    if alternatives_of(part).any(it => has_id(nodes, it.id)) and @can_have(release, part) {
      return :needless_alternative
    }
  }

  none
}

// The tree that an app's fetch gets, or else its status.
pub type Fetched = tree(Node) | refused(Int)

pub fn Model.fetch(self, release: Release, screen: Screen) -> Fetched {
  if not @supported.has(release) {
    root = @reply(@base(release) else return :refused(404), screen) else return :refused(410)
    mismatch = @mismatch(release, screen, root) else return :tree(root)
    if mismatch is :needless_alternative and @reply(release, screen) is none { return :tree(root) }
  }

  :tree(@reply(release, screen) else return :refused(410))
}

// Without a loop, no chain of fallbacks is longer than the number of components.
fn Model.has_chain(self, name: Name, length: Int) -> Bool {
  length == 0 or @components[name].fallbacks.any(piece => @piece_has_chain(piece, length - 1))
}

fn Model.piece_has_chain(self, piece: Piece, length: Int) -> Bool {
  @has_chain(piece.component, length)
    or piece.children.any(child => child is :piece(inner) and @piece_has_chain(inner, length))
}

// The pieces and properties of a finished tree, and its levels.
pub data Extent { size: Int = 0, levels: Int = 0 }

// Tries leaving the piece as it is, and each of its fallbacks. `placed` is what goes in its slot.
pub fn Model.largest(self, piece: Piece, placed: Extent = Extent {}) -> Extent {
  children =
    piece.children.map(it => if it is :piece(inner) { @largest(inner, placed) } else { placed })
  inside = Extent {
    size: children.sum(it => it.size),
    levels: children.map(it => it.levels).max() else 0,
  }

  var most = Extent { size: 1 + piece.properties.size + inside.size, levels: 1 + inside.levels }
  for fallback in @components[piece.component].fallbacks {
    replaced = @largest(fallback, inside)
    most = Extent { size: max(most.size, replaced.size), levels: max(most.levels, replaced.levels) }
  }

  most
}

fn Model.is_too_large(self, fallback: Piece) -> Bool {
  most = @largest(fallback)
  most.size > 200 or most.levels > 12
}

// What a part or a piece sets a property to.
data Setting { key: Name, kind: Kind?, is_always_set: Bool = true }

fn fixed_setting(key: Name, value: Value) -> Setting {
  match value {
    :text(_) => Setting { key, kind: :text }
    :number(_) => Setting { key, kind: :number }
    :boolean(_) => Setting { key, kind: :boolean }
  }
}

fn Model.accepts(self, name: Name, settings: [Setting], child_count: Int) -> Bool {
  used = @components.get(name) else return false
  (used.takes_children or child_count == 0)
    and settings.all(it => used.properties.get(it.key) is some(wanted) and it.kind == wanted.kind)
    and used.properties.all((key, property) => {
      not property.required or settings.any(it => it.key == key and it.is_always_set)
    })
}

pub fn Model.fits_screen(self, screen: Screen) -> Bool {
  parts = parts_in(screen.root)
  ids = parts.map(it => it.id) + spare_parts(screen).map(it => it.id)
  ids.all(id => ids.count(other => other == id) == 1) and parts.all(part => {
    settings = part.properties.map((key, value) => fixed_setting(key, value))
    @accepts(part.component, settings, part.children.size)
      and part.essential_properties.all(key => part.properties.has(key))
      and alternatives_of(part).size <= 3
      and alternatives_of(part).all(it => @fits_alternative(@components[part.component], it))
  })
}

fn Model.fits_alternative(self, original: Component, alternative: Alternative) -> Bool {
  parts = own_parts(alternative)
  markers = parts.sum(part => part.children.count(child => child is :marker(_)))
  markers <= (if original.takes_children { 1 } else { 0 }) and parts.all(part => {
    settings = part.properties.map((key, value) => fixed_setting(key, value))
    @accepts(part.component, settings, part.children.size)
      and not part.essential
      and part.essential_properties.is_empty()
      and part.offer.value.alternatives.is_empty()
  })
}

pub fn Model.fits_fallback(self, owner: Component, fallback: Piece) -> Bool {
  pieces = pieces_in(fallback)
  slots = pieces.sum(piece => piece.children.count(child => child is :slot(_)))
  slots <= (if owner.takes_children { 1 } else { 0 }) and pieces.all(piece => {
    settings = piece.properties.map((key, source) => match source {
      :value(value) => fixed_setting(key, value)
      :from(from) => {
        origin = owner.properties.get(from)
        Setting { key, kind: origin?.kind, is_always_set: origin?.required == true }
      }
    })

    @accepts(piece.component, settings, piece.children.size)
  })
}

// Why the model's data mustn't be saved, if it mustn't.
fn Model.fault(self) -> Reason? {
  all_fits = @screens.all((_, screen) => @fits_screen(screen))
    and @components.all((_, owner) => owner.fallbacks.all(it => @fits_fallback(owner, it)))
  if not all_fits { return :invalid }
  if @components.any((name, _) => @has_chain(name, @components.size)) { return :fallback_loop }
  if @components.any((_, owner) => owner.fallbacks.any(it => @is_too_large(it))) { return :invalid }

  for release, is_supported in @supported {
    if is_supported and @screens.any((_, screen) => @reply(release, screen) is none) {
      return :essential_lost
    }
  }

  none
}

fn Model.is_used(self, name: Name) -> Bool {
  pieces = @components.values().flat_map(it => it.fallbacks).flat_map(it => pieces_in(it))
  parts = @screens.values().flat_map(it => parts_in(it.root))
  spares = @screens.values().flat_map(it => spare_parts(it))
  pieces.any(it => it.component == name)
    or parts.any(it => it.component == name)
    or spares.any(it => it.component == name)
}

// What NOTES.md allows while a component is used.
fn only_extends(was: Component, now: Component) -> Bool {
  now.takes_children == was.takes_children
    and was.properties.all((key, _) => now.properties.has(key))
    and now.properties.all((key, property) => {
      earlier = was.properties.get(key) else return property.releases is not none
      property.kind == earlier.kind and property.required == earlier.required
    })
}

// The properties that list no releases.
fn unlisted(component: Component) -> Set<Name> {
  Set.of(component.properties.filter((_, it) => it.releases is none).keys())
}

// Makes the change, and returns why it should be refused.
pub fn Model.apply(edit self, change: Change) -> Reason? {
  match change {
    :put_release(release, supported) => @supported[release] = supported
    :remove_release(release) => @supported.swap_remove(release)
    :put_screen(name, screen) => @screens[name] = screen
    :remove_screen(name) => @screens.swap_remove(name)
    :put_component(name, component) => {
      if @is_used(name) and not only_extends(@components[name], component) { return :in_use }
      if @components.get(name) is some(was) and not unlisted(was).has_all(unlisted(component)) {
        return :in_use
      }

      @components[name] = component
    }
    :remove_component(name) => {
      if @is_used(name) { return :in_use }
      @components.swap_remove(name)
    }
  }

  @fault()
}
