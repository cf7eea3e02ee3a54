// The exact tree that a release should be sent, by trying each fallback in turn. Only claims use
// this, and it calls none of the code that they're about.
import ./alternative { Alternative, Item }
import ./alternative_rules { is_drawn, replacement }
import ./component { Name, Property, Value }
import ./drawing { fallback_for, highest_rank, piece_count, rank }
import ./fallback { Piece, Source }
import ./known { App }
import ./rewrite { Node }
import ./screen { Part }

pub type Setting = MapEntry<Name, Value>

// A Node, as a proof can build and compare one.
pub spec data Tree { id: Name?, component: Name, content: Content }
pub spec data Content { settings: List<Setting>, children: List<Tree> }

pub spec fn tree_of(node: Node) -> Tree {
  content = Content { settings: node.properties.entry_list(), children: trees_of(node.children) }
  Tree { id: node.id, component: node.component, content }
}

pub spec fn trees_of(nodes: [Node]) -> [Tree] { nodes.map(node => tree_of(node)) }

// What the release is sent for a part that it can draw, or that an alternative replaces.
pub spec fn part_tree(app: App, part: Part) -> Tree {
  content = Content {
    settings: part.properties.entry_list(),
    children: part_trees(app, part.children),
  }

  if replacement(app, part) is some(chosen) { return alternative_tree(app, chosen, content) }
  Tree { ..component_tree(app, part.component, content), id: part.id }
}

pub spec fn part_trees(app: App, parts: [Part]) -> [Tree] {
  parts.flat_map(part => if is_drawn(app, part) { [part_tree(app, part)] } else { [] })
}

// An alternative takes only the children of what its original was given.
pub spec fn alternative_tree(app: App, part: Alternative, original: Content) -> Tree {
  content = Content {
    settings: part.properties.entry_list(),
    children: item_trees(app, part.children, original),
  }

  Tree { ..component_tree(app, part.component, content), id: part.id }
}

pub spec fn item_trees(app: App, items: [Item], original: Content) -> [Tree] {
  items.flat_map(item => match item {
    :part(inner) => [alternative_tree(app, inner, original)]
    :marker(_) => original.children
  })
}

pub spec fn component_tree(app: App, name: Name, given: Content) -> Tree {
  decreases (rank(app, name), 0, 0)
  claim result.id is none

  if not app.knows_component(name) and fallback_for(app, name) is some(fallback) {
    return piece_tree(app, fallback, given)
  }

  Tree { id: none, component: name, content: known_content(app, name, given) }
}

// What the component takes, and the release knows, of what it's given.
pub spec fn known_content(app: App, name: Name, given: Content) -> Content {
  component = app.catalog.components.get(name) else return given
  settings = known_settings(app, name, component.properties.entry_list(), given.settings)
  Content { settings, children: if component.takes_children { given.children } else { [] } }
}

pub spec fn known_settings(
  app: App,
  owner: Name,
  properties: [MapEntry<Name, Property>],
  given: [Setting],
) -> [Setting] {
  properties.flat_map(it => {
    if app.knows_property(owner, it.key) and map_get(given, it.key) is some(value) {
      [Setting { key: it.key, value }]
    } else {
      []
    }
  })
}

// `given` is what the fallback's owner was given.
pub spec fn piece_tree(app: App, piece: Piece, given: Content) -> Tree {
  decreases (highest_rank(app, piece), 2 * piece_count(piece), 0)
  claim result.id is none

  settings = passed_on(piece.properties.entry_list(), given.settings)
  children = child_trees(app, piece, piece.children.size, given)
  component_tree(app, piece.component, Content { settings, children })
}

// What's drawn for the first `count` of the piece's children.
pub spec fn child_trees(app: App, piece: Piece, count: Int, given: Content) -> [Tree] {
  decreases (highest_rank(app, piece), 2 * piece_count(piece) - 1, count)

  last = piece.children.get(count - 1) else return []
  child_trees(app, piece, count - 1, given)
    + if last is :piece(inner) { [piece_tree(app, inner, given)] } else { given.children }
}

pub spec fn passed_on(sources: [MapEntry<Name, Source>], given: [Setting]) -> [Setting] {
  sources.flat_map(it => if value_of(it.value, given) is some(value) {
    [Setting { key: it.key, value }]
  } else {
    []
  })
}

pub spec fn value_of(source: Source, given: [Setting]) -> Value? {
  match source {
    :value(fixed) => fixed
    :from(origin) => map_get(given, origin)
  }
}
