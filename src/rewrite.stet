// Rewrites a screen into the tree that one release is sent.
import json { Json }
import ./catalog { Catalog }
import ./component { Name, Value }
import ./fallback { Piece, Source }
import ./known { App }
import ./order { ids_of_nodes, ids_of_parts, is_subsequence, node_ids, part_ids }
import ./plan { Plan }
import ./release { Release }
import ./screen { Part, Screen }
import ./survival {
  binds, has_slot, has_way_to, holds, is_essential_in, survives_among, survives_in,
}

// Each part that survives becomes one node with its id. The nodes that a fallback adds have none.
pub data Node is Json {
  id: Name? = none,
  component: Name,
  properties: Map<Name, Value>,
  children: List<Node>,
}

// Returns none if the release would lose the screen's root, or an essential part.
pub fn for_release(screen: Screen, catalog: Catalog, release: Release) -> Node? {
  claim if result is some(root) { App { catalog, release }.knows_node(root) }
  claim if result is some(root) { is_subsequence(node_ids(root), part_ids(screen.root)) }
  claim every part: Part {
    if result is some(root) and is_essential_in(screen.root, part) {
      survives_in(root, part, catalog)
    }
  }

  claim terminates

  plan = Plan(catalog, catalog.reachable_from(screen.components()), release)
  if not screen.needs().all(it => it.need.is_met(plan, catalog)) { return none }
  rewrite(screen.root, plan)
}

// A part that can't be drawn is left out with all that's inside it, since its children may make no
// sense without it.
fn rewrite(part: Part, plan: Plan) -> Node? {
  claim every app: App {
    if app.knows_recipes(plan.recipes) and result is some(node) { app.knows_node(node) }
  }

  claim if result is some(node) { is_subsequence(node_ids(node), part_ids(part)) }
  claim every wanted: Part, catalog: Catalog {
    if has_way_to(plan, part, wanted, catalog) {
      result is some(node) and survives_in(node, wanted, catalog)
    }
  }

  recipe = try plan.recipes.get(part.component)
  var children = List<Node>()
  for at, child in part.children {
    invariant every app: App {
      if app.knows_recipes(plan.recipes) { app.knows_nodes(children) }
    }

    // The children that are drawn so far are in the order of those that have been visited.
    invariant is_subsequence(ids_of_nodes(children), ids_of_parts(part.children[..at]))
    invariant every wanted: Part, catalog: Catalog {
      every i in 0..at {
        if has_way_to(plan, part.children[i], wanted, catalog) {
          survives_among(children, wanted, catalog)
        }
      }
    }

    drawn = rewrite(child, plan)
    proof order.subsequences_join(
      ids_of_nodes(children),
      ids_of_parts(part.children[..at]),
      if drawn is some(node) { node_ids(node) } else { [] },
      part_ids(child),
    )
    if drawn is some(node) { children.push(node) }
  }

  filled = fill(recipe, part.properties, edit children)
  proof order.subsequences_join([part.id], [part.id], node_ids(filled), ids_of_parts(part.children))
  Node { ..filled, id: part.id }
}

// Builds a recipe from a part's values. Its slot, if it has one, takes all of `unplaced`.
fn fill(recipe: Piece, values: Map<Name, Value>, edit unplaced: List<Node>) -> Node {
  claim every app: App {
    if app.knows_piece(recipe) and app.knows_nodes(old unplaced) {
      app.knows_node(result) and app.knows_nodes(unplaced)
    }
  }

  claim result.id is none
  claim node_ids(result) + ids_of_nodes(unplaced) == ids_of_nodes(old unplaced)
  claim unplaced.is_empty() or identical(unplaced, old unplaced)
  claim if has_slot(recipe) { unplaced.is_empty() }
  claim every name, value in values {
    if binds(recipe, name) { holds(result, value) }
  }

  claim every wanted: Part, catalog: Catalog {
    if survives_among(old unplaced, wanted, catalog) {
      survives_among(result.children, wanted, catalog) or survives_among(unplaced, wanted, catalog)
    }
  }

  properties = values_from(recipe.properties, values)
  var children = List<Node>()
  for at, child in recipe.children {
    invariant every name, value in values {
      every earlier in recipe.children[..at] {
        if earlier is :piece(inner) and binds(inner, name) {
          any node in children { holds(node, value) }
        }
      }
    }

    match child {
      :piece(inner) => children.push(fill(inner, values, edit unplaced))
      :slot(_) => children.append(replace(edit unplaced, []))
    }
  }

  Node { component: recipe.component, properties, children }
}

fn values_from(sources: Map<Name, Source>, values: Map<Name, Value>) -> Map<Name, Value> {
  claim every name, _ in result { sources.has(name) }
  claim every name, source in sources {
    if source is :from(origin) and values.has(origin) {
      result.has(name) and identical(result[name], values[origin])
    }
  }

  var properties = Map<Name, Value>()
  for name, source in sources {
    match source {
      :value(fixed) => properties[name] = fixed
      :from(origin) => if values.get(origin) is some(given) { properties[name] = given }
    }
  }

  properties
}
