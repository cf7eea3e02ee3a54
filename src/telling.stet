// Why a property that a release `shows` really reaches it: two different values of it never give
// the same tree. A child's value, a fixed one or an equal one elsewhere couldn't make that true.
import ./alternative { Alternative }
import ./alternative_rules { arrives_whole, replacement }
import ./component { Name }
import ./drawing {
  fallback_for, highest_rank, keeps_children, piece_count, piece_keeps_children, piece_shows, rank,
  shows,
}
import ./fallback { Child, Piece }
import ./filling { passes_by_name }
import ./known { App }
import ./screen { Part }
import ./tree {
  Content, Setting, alternative_tree, child_trees, component_tree, item_trees, known_settings,
  part_tree, part_trees, passed_on, piece_tree,
}

pub proof fn tree_tells_the_value(app: App, first: Part, second: Part, property: Name) {
  require first.component == second.component, identical(first.children, second.children)
  require replacement(app, first) is none, replacement(app, second) is none
  require shows(app, first.component, property)
  require not identical(first.properties.get(property), second.properties.get(property))
  claim not identical(part_tree(app, first), part_tree(app, second))

  children = part_trees(app, first.children)
  a = Content { settings: first.properties.entry_list(), children }
  b = Content { settings: second.properties.entry_list(), children }
  component_tells(app, first.component, a, b)
}

// The same goes for every value of each part of an alternative that arrives whole.
pub proof fn alternative_tells_the_value(
  app: App,
  first: Alternative,
  second: Alternative,
  original: Content,
  property: Name,
) {
  require arrives_whole(app, first), first.properties.has(property)
  require identical(second, Alternative { ..first, properties: second.properties })
  require not identical(first.properties.get(property), second.properties.get(property))
  claim not identical(
    alternative_tree(app, first, original),
    alternative_tree(app, second, original),
  )

  children = item_trees(app, first.children, original)
  a = Content { settings: first.properties.entry_list(), children }
  b = Content { settings: second.properties.entry_list(), children }
  component_tells(app, first.component, a, b)
}

spec fn agree_on(a: Content, b: Content, property: Name) -> Bool {
  identical(map_get(a.settings, property), map_get(b.settings, property))
}

proof fn component_tells(app: App, name: Name, a: Content, b: Content) {
  require a.children.size == b.children.size
  decreases (rank(app, name), 0, 0)

  spec is_same = identical(component_tree(app, name, a), component_tree(app, name, b))
  claim if is_same and keeps_children(app, name) { identical(a.children, b.children) }
  claim every property: Name {
    if is_same and shows(app, name, property) { agree_on(a, b, property) }
  }

  if app.knows_component(name) {
    prove every property: Name {
      if is_same and shows(app, name, property) { agree_on(a, b, property) }
    } by {
      known_setting_is_kept(app, name, a.settings, property)
      known_setting_is_kept(app, name, b.settings, property)
    }
  } else if fallback_for(app, name) is some(fallback) {
    piece_tells(app, fallback, a, b)
  }
}

proof fn known_setting_is_kept(app: App, name: Name, given: [Setting], property: Name) {
  claim if app.knows_property(name, property)
      and app.catalog.components.get(name) is some(component) {
    identical(
      map_get(known_settings(app, name, component.properties.entry_list(), given), property),
      map_get(given, property),
    )
  }
}

// Whether `a` and `b` agree on all that the piece shows.
spec fn agree_within(app: App, piece: Piece, a: Content, b: Content) -> Bool {
  (not piece_keeps_children(app, piece) or identical(a.children, b.children))
    and every property: Name {
      if piece_shows(app, piece, property) { agree_on(a, b, property) }
    }
}

proof fn piece_tells(app: App, piece: Piece, a: Content, b: Content) {
  require a.children.size == b.children.size
  decreases (highest_rank(app, piece), 2 * piece_count(piece), 0)
  claim if identical(piece_tree(app, piece, a), piece_tree(app, piece, b)) {
    agree_within(app, piece, a, b)
  }

  (sources, count) = (piece.properties.entry_list(), piece.children.size)
  from_a = Content {
    settings: passed_on(sources, a.settings),
    children: child_trees(app, piece, count, a),
  }

  from_b = Content {
    settings: passed_on(sources, b.settings),
    children: child_trees(app, piece, count, b),
  }

  children_tell(app, piece, count, a, b)
  component_tells(app, piece.component, from_a, from_b)
  prove every name, source in piece.properties {
    if source is :from(origin) and agree_on(from_a, from_b, name) { agree_on(a, b, origin) }
  } by {
    passes_by_name(piece.properties, a.settings, name)
    passes_by_name(piece.properties, b.settings, name)
  }
}

proof fn children_tell(app: App, piece: Piece, count: Int, a: Content, b: Content) {
  require a.children.size == b.children.size, 0 <= count <= piece.children.size
  decreases (highest_rank(app, piece), 2 * piece_count(piece) - 1, count)

  spec from_a = child_trees(app, piece, count, a)
  spec from_b = child_trees(app, piece, count, b)
  claim from_a.size == from_b.size
  claim every i in 0..count {
    if identical(from_a, from_b) {
      if piece.children[i] is :piece(inner) {
        agree_within(app, inner, a, b)
      } else {
        identical(a.children, b.children)
      }
    }
  }

  if count > 0 {
    children_tell(app, piece, count - 1, a, b)
    if piece.children[count - 1] is :piece(inner) { piece_tells(app, inner, a, b) }
  }
}
