// How one release draws each component.
import ./catalog { Catalog }
import ./component { Component, Name }
import ./drawing { draws_piece, first_drawn, piece_keeps_children, piece_shows }
import ./fallback { Child, Piece, Source }
import ./known { App, understands }
import ./recipe {
  any_binds, any_has_slot, binds, has_slot, is_planned, is_recipe_for, is_recipe_for_piece,
}
import ./release { Release }

// A recipe is a fallback that has been followed to its end, so the release knows all of it. One for
// a component that the release knows is a single piece. A component with no recipe can't be drawn.
pub type Plan { pub readonly recipes: Map<Name, Piece> }

// `names` comes from `Catalog.reachable_from`, so each is planned after those that it needs.
pub fn Plan.new(catalog: Catalog, names: [Name], release: Release) -> Plan {
  spec app = App { catalog, release }
  proved require catalog.is_in_order(names)
  claim app.knows_recipes(result.recipes)
  claim every name: Name {
    if names.has(name) or not catalog.components.has(name) { is_planned(app, result.recipes, name) }
  }

  var recipes = Map<Name, Piece>()
  for at, name in names {
    invariant every planned, recipe in recipes { is_recipe_for(app, recipe, planned) }
    invariant every i in 0..at { is_planned(app, recipes, names[i]) }

    component = catalog.components[name]
    if component.releases.has(release) {
      recipes[name] = own_recipe(name, component, release)
    } else if first_resolved(component.fallbacks, recipes) is some(recipe) {
      recipes[name] = recipe
    }
  }

  Plan { recipes }
}

// The component itself, less the properties that the release doesn't know.
fn own_recipe(name: Name, component: Component, release: Release) -> Piece {
  claim every app: App {
    if app.release == release
        and app.knows_component(name)
        and identical(app.catalog.components[name], component) {
      app.knows_piece(result) and is_recipe_for(app, result, name)
    }
  }

  properties = own_sources(component, release)
  children: List<Child> = if component.takes_children { [:slot(:children)] } else { [] }
  Piece { component: name, properties, children }
}

fn own_sources(component: Component, release: Release) -> Map<Name, Source> {
  claim every key: Name {
    result.has(key)
      == (component.properties.get(key) is some(property)
        and (property.releases is not some(support) or understands(release, support)))
  }

  claim every key, source in result { source is :from(origin) and origin == key }

  var properties = Map<Name, Source>()
  for key, property in component.properties {
    if property.releases is not some(support) or support.has(release) {
      properties[key] = :from(key)
    }
  }

  properties
}

fn first_resolved(fallbacks: [Piece], recipes: Map<Name, Piece>) -> Piece? {
  claim every app: App {
    if app.knows_recipes(recipes) and result is some(recipe) { app.knows_piece(recipe) }
  }

  claim every app: App {
    if every fallback in fallbacks {
      every used in fallback.mentions() { is_planned(app, recipes, used) }
    } {
      if first_drawn(app, fallbacks) is some(first) {
        result is some(recipe) and is_recipe_for_piece(app, recipe, first)
      } else {
        result is none
      }
    }
  }

  for fallback in fallbacks {
    if resolve(fallback, recipes) is some(recipe) { return recipe }
  }

  none
}

// Replaces each piece with its component's recipe. Returns none if any of them has no recipe.
fn resolve(piece: Piece, recipes: Map<Name, Piece>) -> Piece? {
  claim every app: App {
    if app.knows_recipes(recipes) and result is some(recipe) { app.knows_piece(recipe) }
  }

  claim every app: App {
    if every used in piece.mentions() { is_planned(app, recipes, used) } {
      if result is some(recipe) {
        is_recipe_for_piece(app, recipe, piece)
      } else {
        not draws_piece(app, piece)
      }
    }
  }

  recipe = try recipes.get(piece.component)
  var children = List<Child>()
  for at, child in piece.children {
    invariant children.size == at
    invariant every app: App {
      if every used in piece.mentions() { is_planned(app, recipes, used) } {
        every i in 0..at {
          if piece.children[i] is :piece(inner) {
            children[i] is :piece(resolved) and is_recipe_for_piece(app, resolved, inner)
          } else {
            children[i] is :slot(_)
          }
        }
      }
    }

    invariant every app: App {
      if app.knows_recipes(recipes) { app.knows_children(children) }
    }

    children.push(if child is :piece(inner) { :piece(try resolve(inner, recipes)) } else { child })
  }

  substitute(recipe, piece.properties, children)
}

// Returns `recipe` with `sources` in place of its owner's properties, and `placed` in its slot.
fn substitute(recipe: Piece, sources: Map<Name, Source>, placed: [Child]) -> Piece {
  claim every app: App {
    if app.knows_piece(recipe) and app.knows_children(placed) { app.knows_piece(result) }
  }

  claim has_slot(result) == (has_slot(recipe) and any_has_slot(placed))
  claim every property: Name {
    binds(result, property)
      == ((has_slot(recipe) and any_binds(placed, property)) or any name, source in sources {
        source is :from(origin) and origin == property and binds(recipe, name)
      })
  }

  properties = substitute_sources(recipe.properties, sources)
  var children = List<Child>()
  for at, child in recipe.children {
    invariant any_has_slot(children)
      == (any_has_slot(recipe.children[..at]) and any_has_slot(placed))
    invariant every property: Name {
      any_binds(children, property)
        == ((any_has_slot(recipe.children[..at]) and any_binds(placed, property))
          or any name, source in sources {
            source is :from(origin)
              and origin == property
              and any_binds(recipe.children[..at], name)
          })
    }

    match child {
      :piece(inner) => children.push(:piece(substitute(inner, sources, placed)))
      :slot(_) => children.extend(placed)
    }
  }

  Piece { component: recipe.component, properties, children }
}

fn substitute_sources(own: Map<Name, Source>, sources: Map<Name, Source>) -> Map<Name, Source> {
  claim every name: Name {
    identical(
      result.get(name),
      if own.get(name) is some(:from(origin)) { sources.get(origin) } else { own.get(name) },
    )
  }

  var properties = Map<Name, Source>()
  for name, source in own {
    match source {
      :value(_) => properties[name] = source
      :from(origin) => if sources.get(origin) is some(given) { properties[name] = given }
    }
  }

  properties
}
