// Rewrites a screen into the tree that one release is sent.
import json { Json }
import ./catalog { Catalog }
import ./component { Name, Value }
import ./fallback { Piece }
import ./known { App }
import ./order { ids_of_nodes, ids_of_parts, is_subsequence, node_ids, part_ids }
import ./plan { Plan }
import ./release { Release }
import ./screen { Part, Screen }

// Each part that survives becomes one node with its id. The nodes that a fallback adds have none.
pub data Node is Json {
  id: Name? = none,
  component: Name,
  properties: Map<Name, Value>,
  children: List<Node>,
}

// Returns none if the release would lose the screen's root, or an essential part.
pub fn for_release(screen: Screen, catalog: Catalog, release: Release) -> Node? {
  claim if result is some(root) { App { catalog, release }.knows_node(root) }
  claim if result is some(root) { is_subsequence(node_ids(root), part_ids(screen.root)) }

  plan = Plan(catalog, catalog.reachable_from(screen.components()), release)
  if not screen.needs().all(it => it.need.is_met(plan, catalog)) { return none }
  rewrite(screen.root, plan)
}

// A part that can't be drawn is left out with all that's inside it, since its children may make no
// sense without it.
fn rewrite(part: Part, plan: Plan) -> Node? {
  claim every app: App {
    if app.knows_recipes(plan.recipes) and result is some(node) { app.knows_node(node) }
  }

  claim if result is some(node) { is_subsequence(node_ids(node), part_ids(part)) }

  recipe = try plan.recipes.get(part.component)
  var children = List<Node>()
  for at, child in part.children {
    invariant every app: App {
      if app.knows_recipes(plan.recipes) { app.knows_nodes(children) }
    }

    invariant is_subsequence(ids_of_nodes(children), ids_of_parts(part.children[..at]))

    drawn = rewrite(child, plan)
    proof order.subsequences_join(
      ids_of_nodes(children),
      ids_of_parts(part.children[..at]),
      if drawn is some(node) { node_ids(node) } else { [] },
      part_ids(child),
    )
    if drawn is some(node) { children.push(node) }
  }

  filled = fill(recipe, part.properties, edit children)
  proof order.subsequences_join([part.id], [part.id], node_ids(filled), ids_of_parts(part.children))
  Node { ..filled, id: part.id }
}

// Builds a recipe from a part's values. Its slot, if it has one, takes all of `unplaced`.
fn fill(recipe: Piece, values: Map<Name, Value>, edit unplaced: List<Node>) -> Node {
  claim every app: App {
    if app.knows_piece(recipe) and app.knows_nodes(old unplaced) {
      app.knows_node(result) and app.knows_nodes(unplaced)
    }
  }

  claim result.id is none
  claim node_ids(result) + ids_of_nodes(unplaced) == ids_of_nodes(old unplaced)
  claim unplaced.is_empty() or identical(unplaced, old unplaced)

  var properties = Map<Name, Value>()
  for name, source in recipe.properties {
    match source {
      :value(fixed) => properties[name] = fixed
      :from(origin) => if values.get(origin) is some(given) { properties[name] = given }
    }
  }

  var children = List<Node>()
  for child in recipe.children {
    match child {
      :piece(inner) => children.push(fill(inner, values, edit unplaced))
      :slot(_) => children.append(replace(edit unplaced, []))
    }
  }

  Node { component: recipe.component, properties, children }
}
