// How one release draws each component.
import ./catalog { Catalog }
import ./component { Component, Name }
import ./fallback { Child, Piece, Source }
import ./known { App }
import ./release { Release }

// A recipe is a fallback that has been followed to its end, so the release knows all of it. One for
// a component that the release knows is a single piece. A component with no recipe can't be drawn.
pub type Plan { pub readonly recipes: Map<Name, Piece> }

// `names` comes from `Catalog.reachable_from`, so each is planned after those that it needs.
pub fn Plan.new(catalog: Catalog, names: [Name], release: Release) -> Plan {
  claim App { catalog, release }.knows_recipes(result.recipes)

  var recipes = Map<Name, Piece>()
  for name in names {
    component = catalog.components[name]
    if component.releases.has(release) {
      recipes[name] = own_recipe(name, component, release)
    } else if first_resolved(component.fallbacks, recipes) is some(recipe) {
      recipes[name] = recipe
    }
  }

  Plan { recipes }
}

// The component itself, less the properties that the release doesn't know.
fn own_recipe(name: Name, component: Component, release: Release) -> Piece {
  claim every app: App {
    if app.release == release
        and app.knows_component(name)
        and identical(app.catalog.components[name], component) {
      app.knows_piece(result)
    }
  }

  var properties = Map<Name, Source>()
  for key, property in component.properties {
    if property.releases is not some(support) or support.has(release) {
      properties[key] = :from(key)
    }
  }

  children: List<Child> = if component.takes_children { [:slot(:children)] } else { [] }
  Piece { component: name, properties, children }
}

fn first_resolved(fallbacks: [Piece], recipes: Map<Name, Piece>) -> Piece? {
  claim every app: App {
    if app.knows_recipes(recipes) and result is some(recipe) { app.knows_piece(recipe) }
  }

  for fallback in fallbacks {
    if resolve(fallback, recipes) is some(recipe) { return recipe }
  }

  none
}

// Replaces each piece with its component's recipe. Returns none if any of them has no recipe.
fn resolve(piece: Piece, recipes: Map<Name, Piece>) -> Piece? {
  claim every app: App {
    if app.knows_recipes(recipes) and result is some(recipe) { app.knows_piece(recipe) }
  }

  recipe = try recipes.get(piece.component)
  var children = List<Child>()
  for child in piece.children {
    invariant every app: App {
      if app.knows_recipes(recipes) { app.knows_children(children) }
    }

    children.push(if child is :piece(inner) { :piece(try resolve(inner, recipes)) } else { child })
  }

  substitute(recipe, piece.properties, children)
}

// Returns `recipe` with `sources` in place of its owner's properties, and `placed` in its slot.
fn substitute(recipe: Piece, sources: Map<Name, Source>, placed: [Child]) -> Piece {
  claim every app: App {
    if app.knows_piece(recipe) and app.knows_children(placed) { app.knows_piece(result) }
  }

  var properties = Map<Name, Source>()
  for name, source in recipe.properties {
    match source {
      :value(_) => properties[name] = source
      :from(origin) => if sources.get(origin) is some(given) { properties[name] = given }
    }
  }

  var children = List<Child>()
  for child in recipe.children {
    match child {
      :piece(inner) => children.push(:piece(substitute(inner, sources, placed)))
      :slot(_) => children.extend(placed)
    }
  }

  Piece { component: recipe.component, properties, children }
}
