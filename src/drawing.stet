// What a release can draw, worked out straight from the catalog. Only claims use this, and it calls
// none of the code that they're about. Both a fetch and the check on a change are held to it.
import ./component { Name }
import ./fallback { Piece }
import ./known { App }

// Whether the release can draw the component, as itself or by a fallback.
pub spec fn draws(app: App, name: Name) -> Bool {
  decreases (rank(app, name), 0)

  component = app.catalog.components.get(name) else return false
  app.knows_component(name) or any fallback in component.fallbacks { draws_piece(app, fallback) }
}

pub spec fn draws_piece(app: App, piece: Piece) -> Bool {
  decreases (highest_rank(app, piece), piece_count(piece))

  draws(app, piece.component)
    and every child in piece.children { child is not :piece(inner) or draws_piece(app, inner) }
}

pub proof fn draws_all_it_mentions(app: App, piece: Piece) {
  claim draws_piece(app, piece) == every used in piece.mentions() { draws(app, used) }

  prove every child in piece.children {
    if child is :piece(inner) {
      draws_piece(app, inner) == every used in inner.mentions() { draws(app, used) }
    }
  } by {
    if child is :piece(inner) { draws_all_it_mentions(app, inner) }
  }
}

// The first fallback that the release can draw in full.
pub spec fn fallback_for(app: App, name: Name) -> Piece? {
  claim if result is some(fallback) { highest_rank(app, fallback) < rank(app, name) }

  component = try app.catalog.components.get(name)
  first_drawn(app, component.fallbacks)
}

pub spec fn first_drawn(app: App, fallbacks: [Piece]) -> Piece? {
  fallbacks[try fallbacks.find_where(fallback => draws_piece(app, fallback))]
}

// Whether what's put inside the component reaches the app.
pub spec fn keeps_children(app: App, name: Name) -> Bool {
  decreases (rank(app, name), 0)
  claim if result { draws(app, name) }

  component = app.catalog.components.get(name) else return false
  if app.knows_component(name) { return component.takes_children }
  fallback_for(app, name) is some(fallback) and piece_keeps_children(app, fallback)
}

pub spec fn piece_keeps_children(app: App, piece: Piece) -> Bool {
  decreases (highest_rank(app, piece), piece_count(piece))

  keeps_children(app, piece.component) and any child in piece.children {
    child is not :piece(inner) or piece_keeps_children(app, inner)
  }
}

// Whether the property is handed on, by name, until it reaches one that the release knows. An equal
// value from somewhere else doesn't count.
pub spec fn shows(app: App, name: Name, property: Name) -> Bool {
  decreases (rank(app, name), 0)
  claim if result { draws(app, name) }

  if app.knows_component(name) { return app.knows_property(name, property) }
  fallback_for(app, name) is some(fallback) and piece_shows(app, fallback, property)
}

pub spec fn piece_shows(app: App, piece: Piece, property: Name) -> Bool {
  decreases (highest_rank(app, piece), piece_count(piece))

  (any name, source in piece.properties {
    source is :from(origin) and origin == property and shows(app, piece.component, name)
  })
    or (keeps_children(app, piece.component) and any child in piece.children {
      child is :piece(inner) and piece_shows(app, inner, property)
    })
}

// The rest only say why these recursions end. A fallback uses components of lower rank than its
// own.

pub spec fn rank(app: App, name: Name) -> Int {
  claim result >= 0

  if app.catalog.components.position(name) is some(at) { at + 1 } else { 0 }
}

pub spec fn highest_rank(app: App, piece: Piece) -> Int {
  claim result >= rank(app, piece.component)
  claim every child in piece.children {
    child is not :piece(inner) or highest_rank(app, inner) <= result
  }

  claim any used in piece.mentions() { rank(app, used) == result }

  var highest = rank(app, piece.component)
  for child in piece.children {
    if child is :piece(inner) { highest = max(highest, highest_rank(app, inner)) }
  }

  highest
}

pub spec fn piece_count(piece: Piece) -> Int {
  claim result >= 1

  1 + piece.children.sum(child => if child is :piece(inner) { piece_count(inner) } else { 0 })
}
