// What it means for an essential part to survive. Only claims use this.
import ./catalog { Catalog }
import ./component { Name, Value }
import ./fallback { Piece }
import ./need { Need }
import ./plan { Plan }
import ./rewrite { Node }
import ./screen { Part }

// Whether `wanted` is an essential part of `tree`.
pub spec fn is_essential_in(tree: Part, wanted: Part) -> Bool {
  (identical(tree, wanted) and (tree.essential or tree.essential_properties.size > 0))
    or any child in tree.children { is_essential_in(child, wanted) }
}

// Whether some node of `tree` has the part's id, and holds each value that the part can't go
// without.
pub spec fn survives_in(tree: Node, part: Part, catalog: Catalog) -> Bool {
  (tree.id == part.id and holds_vital_values(tree, part, catalog))
    or any child in tree.children { survives_in(child, part, catalog) }
}

pub spec fn survives_among(trees: [Node], part: Part, catalog: Catalog) -> Bool {
  any tree in trees { survives_in(tree, part, catalog) }
}

pub spec fn holds_vital_values(tree: Node, part: Part, catalog: Catalog) -> Bool {
  every name, value in part.properties {
    if is_vital(part, name, catalog) { holds(tree, value) }
  }
}

pub spec fn is_vital(part: Part, name: Name, catalog: Catalog) -> Bool {
  part.essential_properties.has(name) or is_required(part.component, name, catalog)
}

pub spec fn is_required(owner: Name, name: Name, catalog: Catalog) -> Bool {
  catalog.components.get(owner) is some(component)
    and component.properties.get(name) is some(property)
    and property.required
}

pub spec fn holds(tree: Node, wanted: Value) -> Bool {
  (any _, value in tree.properties { identical(value, wanted) })
    or any child in tree.children { holds(child, wanted) }
}

// The rest are the steps between a screen's needs and the survival of its parts.

pub spec fn has_slot(piece: Piece) -> Bool {
  any child in piece.children { child is not :piece(inner) or has_slot(inner) }
}

pub spec fn binds(piece: Piece, property: Name) -> Bool {
  (any _, source in piece.properties { source is :from(origin) and origin == property })
    or any child in piece.children { child is :piece(inner) and binds(inner, property) }
}

pub spec fn meets(plan: Plan, need: Need, catalog: Catalog) -> Bool {
  recipe = plan.recipes.get(need.component) else return false
  match need.aspect {
    :presence => true
    :required_properties => every name: Name {
      if is_required(need.component, name, catalog) { binds(recipe, name) }
    }
    :children => has_slot(recipe)
    :property(name) => binds(recipe, name)
  }
}

// Whether the plan has a place for `wanted` and its vital values, and for each part on the way to
// it.
pub spec fn has_way_to(plan: Plan, tree: Part, wanted: Part, catalog: Catalog) -> Bool {
  recipe = plan.recipes.get(tree.component) else return false
  (identical(tree, wanted) and every name, _ in tree.properties {
    if is_vital(tree, name, catalog) { binds(recipe, name) }
  })
    or (has_slot(recipe)
      and any child in tree.children { has_way_to(plan, child, wanted, catalog) })
}
