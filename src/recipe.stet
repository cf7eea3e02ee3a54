// What it means for a plan's recipes to be right. Only claims use this.
import ./alternative { Alternative }
import ./alternative_rules { mentions }
import ./catalog { Catalog }
import ./component { Name }
import ./drawing { draws, draws_piece, keeps_children, piece_keeps_children, piece_shows, shows }
import ./essentials { has_component }
import ./fallback { Child, Piece }
import ./known { App }
import ./plan { Plan }
import ./screen { Part }

pub spec fn has_slot(piece: Piece) -> Bool {
  any child in piece.children { child is not :piece(inner) or has_slot(inner) }
}

pub spec fn any_has_slot(children: [Child]) -> Bool {
  any child in children { child is not :piece(inner) or has_slot(inner) }
}

pub spec fn binds(piece: Piece, property: Name) -> Bool {
  (any _, source in piece.properties { source is :from(origin) and origin == property })
    or any child in piece.children { child is :piece(inner) and binds(inner, property) }
}

pub spec fn any_binds(children: [Child], property: Name) -> Bool {
  any child in children { child is :piece(inner) and binds(inner, property) }
}

// Whether the recipe keeps just what the release keeps of the component.
pub spec fn is_recipe_for(app: App, recipe: Piece, name: Name) -> Bool {
  draws(app, name)
    and has_slot(recipe) == keeps_children(app, name)
    and every property: Name { binds(recipe, property) == shows(app, name, property) }
}

pub spec fn is_recipe_for_piece(app: App, recipe: Piece, piece: Piece) -> Bool {
  draws_piece(app, piece)
    and has_slot(recipe) == piece_keeps_children(app, piece)
    and every property: Name { binds(recipe, property) == piece_shows(app, piece, property) }
}

// Whether the component has the right recipe, or rightly has none.
pub spec fn is_planned(app: App, recipes: Map<Name, Piece>, name: Name) -> Bool {
  if recipes.get(name) is some(recipe) {
    is_recipe_for(app, recipe, name)
  } else {
    not draws(app, name)
  }
}

// Whether this is the app's catalog, and the plan is right about each component that the part uses.
pub spec fn covers(app: App, plan: Plan, catalog: Catalog, part: Part) -> Bool {
  identical(app.catalog, catalog) and every name: Name {
    if has_component(part, name) { is_planned(app, plan.recipes, name) }
  }
}

pub spec fn covers_alternative(app: App, plan: Plan, part: Alternative) -> Bool {
  every name: Name {
    if mentions(part, name) { is_planned(app, plan.recipes, name) }
  }
}
