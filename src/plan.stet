// How one release draws each component.
import ./catalog { Catalog }
import ./component { Component, Name }
import ./drawing { draws_piece, first_drawn, piece_keeps_children, piece_shows }
import ./fallback { Child, Piece, Source }
import ./filling {
  all_build, builds_component, builds_piece, filled, filled_children, filled_content,
  passes_one_more, passes_the_same, places_children_once, slots_in,
}
import ./known { App, understands }
import ./recipe {
  any_binds, any_has_slot, binds, has_slot, is_planned, is_recipe_for, is_recipe_for_piece,
}
import ./release { Release }
import ./tree { Content, child_trees, known_content, known_settings, passed_on }

// A recipe is a fallback that has been followed to its end, so the release knows all of it. One for
// a component that the release knows is a single piece. A component with no recipe can't be drawn.
pub type Plan { pub readonly recipes: Map<Name, Piece> }

// `names` comes from `Catalog.reachable_from`, so each is planned after those that it needs.
pub fn Plan.new(catalog: Catalog, names: [Name], release: Release) -> Plan {
  spec app = App { catalog, release }
  proved require catalog.is_in_order(names)
  claim app.knows_recipes(result.recipes)
  claim all_build(app, result.recipes)
  claim every name: Name {
    if names.has(name) or not catalog.components.has(name) { is_planned(app, result.recipes, name) }
  }

  var recipes = Map<Name, Piece>()
  for at, name in names {
    invariant every planned, recipe in recipes { is_recipe_for(app, recipe, planned) }
    invariant every i in 0..at { is_planned(app, recipes, names[i]) }
    invariant all_build(app, recipes)

    component = catalog.components[name]
    if component.releases.has(release) {
      recipes[name] = own_recipe(name, component, release)
    } else if first_resolved(component.fallbacks, recipes) is some(recipe) {
      recipes[name] = recipe
    }
  }

  Plan { recipes }
}

// The component itself, less the properties that the release doesn't know.
fn own_recipe(name: Name, component: Component, release: Release) -> Piece {
  claim every app: App {
    if app.release == release
        and app.knows_component(name)
        and identical(app.catalog.components[name], component) {
      app.knows_piece(result)
        and is_recipe_for(app, result, name)
        and builds_component(app, result, name)
    }
  }

  properties = own_sources(component, release)
  children: List<Child> = if component.takes_children { [:slot(:children)] } else { [] }
  Piece { component: name, properties, children }
}

fn own_sources(component: Component, release: Release) -> Map<Name, Source> {
  claim every key: Name {
    result.has(key)
      == (component.properties.get(key) is some(property)
        and (property.releases is not some(support) or understands(release, support)))
  }

  claim every key, source in result { source is :from(origin) and origin == key }
  claim every app: App, name: Name, given: Content {
    if app.release == release and identical(app.catalog.components.get(name), some(component)) {
      identical(
        passed_on(result.entry_list(), given.settings),
        known_content(app, name, given).settings,
      )
    }
  }

  var properties = Map<Name, Source>()
  for key, property in component.properties {
    spec done = component.properties.entry_list()[..component.properties.size - _rest.size()]

    invariant every it, _ in properties { not _rest.has(it) }
    invariant every app: App, name: Name, given: Content {
      if app.release == release and identical(app.catalog.components.get(name), some(component)) {
        identical(
          passed_on(properties.entry_list(), given.settings),
          known_settings(app, name, done, given.settings),
        )
      }
    }

    if property.releases is not some(support) or support.has(release) {
      properties[key] = :from(key)
    }
  }

  properties
}

fn first_resolved(fallbacks: [Piece], recipes: Map<Name, Piece>) -> Piece? {
  claim every app: App {
    if app.knows_recipes(recipes) and result is some(recipe) { app.knows_piece(recipe) }
  }

  claim every app: App {
    if every fallback in fallbacks {
      every used in fallback.mentions() { is_planned(app, recipes, used) }
    } {
      if first_drawn(app, fallbacks) is some(first) {
        result is some(recipe)
          and is_recipe_for_piece(app, recipe, first)
          and (not all_build(app, recipes) or builds_piece(app, recipe, first))
      } else {
        result is none
      }
    }
  }

  for fallback in fallbacks {
    if resolve(fallback, recipes) is some(recipe) { return recipe }
  }

  none
}

// Replaces each piece with its component's recipe. Returns none if any of them has no recipe.
fn resolve(piece: Piece, recipes: Map<Name, Piece>) -> Piece? {
  claim every app: App {
    if app.knows_recipes(recipes) and result is some(recipe) { app.knows_piece(recipe) }
  }

  claim every app: App {
    if every used in piece.mentions() { is_planned(app, recipes, used) } {
      if result is some(recipe) {
        is_recipe_for_piece(app, recipe, piece)
      } else {
        not draws_piece(app, piece)
      }
    }
  }

  claim every app: App {
    if all_build(app, recipes) and result is some(recipe) { builds_piece(app, recipe, piece) }
  }

  recipe = try recipes.get(piece.component)
  var children = List<Child>()
  for at, child in piece.children {
    invariant children.size == at
    invariant every app: App {
      if all_build(app, recipes) and places_children_once(app.catalog) {
        slots_in(children) <= slots_in(piece.children[..at])
      }
    }

    invariant every app: App, given: Content {
      if all_build(app, recipes) {
        identical(filled_children(children, given), child_trees(app, piece, at, given))
      }
    }

    invariant every app: App {
      if every used in piece.mentions() { is_planned(app, recipes, used) } {
        every i in 0..at {
          if piece.children[i] is :piece(inner) {
            children[i] is :piece(resolved) and is_recipe_for_piece(app, resolved, inner)
          } else {
            children[i] is :slot(_)
          }
        }
      }
    }

    invariant every app: App {
      if app.knows_recipes(recipes) { app.knows_children(children) }
    }

    children.push(if child is :piece(inner) { :piece(try resolve(inner, recipes)) } else { child })
  }

  substitute(recipe, piece.properties, children)
}

// Returns `recipe` with `sources` in place of its owner's properties, and `placed` in its slot.
fn substitute(recipe: Piece, sources: Map<Name, Source>, placed: [Child]) -> Piece {
  claim every app: App {
    if app.knows_piece(recipe) and app.knows_children(placed) { app.knows_piece(result) }
  }

  claim has_slot(result) == (has_slot(recipe) and any_has_slot(placed))
  claim every property: Name {
    binds(result, property)
      == ((has_slot(recipe) and any_binds(placed, property)) or any name, source in sources {
        source is :from(origin) and origin == property and binds(recipe, name)
      })
  }

  claim if slots_in(recipe.children) <= 1 {
    slots_in(result.children) == if slots_in(recipe.children) == 0 { 0 } else { slots_in(placed) }
  }

  claim every given: Content {
    identical(filled(result, given), filled(recipe, filled_content(sources, placed, given)))
  }

  properties = substitute_sources(recipe.properties, sources)
  var children = List<Child>()
  for at, child in recipe.children {
    invariant if slots_in(recipe.children[..at]) <= 1 {
      slots_in(children) == if slots_in(recipe.children[..at]) == 0 { 0 } else { slots_in(placed) }
    }

    invariant every given: Content {
      identical(
        filled_children(children, given),
        filled_children(recipe.children[..at], filled_content(sources, placed, given)),
      )
    }

    invariant any_has_slot(children)
      == (any_has_slot(recipe.children[..at]) and any_has_slot(placed))
    invariant every property: Name {
      any_binds(children, property)
        == ((any_has_slot(recipe.children[..at]) and any_binds(placed, property))
          or any name, source in sources {
            source is :from(origin)
              and origin == property
              and any_binds(recipe.children[..at], name)
          })
    }

    match child {
      :piece(inner) => children.push(:piece(substitute(inner, sources, placed)))
      :slot(_) => children.extend(placed)
    }
  }

  Piece { component: recipe.component, properties, children }
}

fn substitute_sources(own: Map<Name, Source>, sources: Map<Name, Source>) -> Map<Name, Source> {
  claim every name: Name {
    identical(
      result.get(name),
      if own.get(name) is some(:from(origin)) { sources.get(origin) } else { own.get(name) },
    )
  }

  claim every given: Content {
    passes_the_same(result.entry_list(), own.entry_list(), sources, given)
  }

  var properties = Map<Name, Source>()
  for name, source in own {
    spec done = own.entry_list()[..own.size - _rest.size()]

    invariant every it, _ in properties { not _rest.has(it) }
    invariant every given: Content {
      passes_the_same(properties.entry_list(), done, sources, given)
    }

    spec before = properties.entry_list()
    replacement = if source is :from(origin) { sources.get(origin) } else { some(source) }
    if replacement is some(it) { properties[name] = it }
    prove every given: Content {
      passes_the_same(
        properties.entry_list(),
        done + [MapEntry { key: name, value: source }],
        sources,
        given,
      )
    } by {
      passes_one_more(before, done, name, source, sources, given)
    }
  }

  properties
}
