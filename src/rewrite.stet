// Rewrites a screen into the tree that one release is sent.
import json { Json }
import ./alternative { Alternative }
import ./catalog { Catalog }
import ./choice
import ./component { Name, Value }
import ./essentials { can_be_sent, has_component, keeps_essentials, screen_has_need }
import ./fallback { Piece, Source }
import ./filling { all_build, filled, filled_children, places_children_once, slots_in }
import ./known { App }
import ./need { Need }
import ./order { ids_of_nodes, ids_of_parts, is_subsequence, node_ids, part_ids }
import ./outline { found_among, found_in, left_among, left_of }
import ./plan { Plan }
import ./recipe { any_has_slot, binds, has_slot, is_planned }
import ./release { Release }
import ./screen { Part, Screen }
import ./survival { holds, is_essential_in, survives_among, survives_in }
import ./tree { Content, part_tree, part_trees, passed_on, tree_of, trees_of }

// Each part that survives becomes one node with its id. The nodes that a fallback adds have none.
pub data Node is Json {
  id: Name? = none,
  component: Name,
  properties: Map<Name, Value>,
  children: List<Node>,
}

// Returns none if the release would lose the screen's root, or an essential part.
pub fn for_release(screen: Screen, catalog: Catalog, release: Release) -> Node? {
  spec app = App { catalog, release }
  claim (result is not none) == can_be_sent(app, screen)
  claim if result is some(root) { app.knows_node(root) }
  claim if result is some(root) { is_subsequence(node_ids(root), part_ids(screen.root)) }
  claim if result is some(root) { found_in(root) == left_of(app, screen.root) }
  claim if result is some(root) and places_children_once(catalog) {
    identical(tree_of(root), part_tree(app, screen.root))
  }

  claim every part: Part {
    if result is some(root) and is_essential_in(screen.root, part) { survives_in(root, part, app) }
  }

  claim terminates

  plan = Plan(catalog, catalog.reachable_from(screen.components()), release)
  prove covers(app, plan, screen.root)
  if not choice.can_send(screen, plan, catalog) { return none }
  rewrite(screen.root, plan, catalog)
}

spec fn covers(app: App, plan: Plan, part: Part) -> Bool {
  every name: Name {
    if has_component(part, name) { is_planned(app, plan.recipes, name) }
  }
}

spec fn is_exact(app: App, plan: Plan, part: Part) -> Bool {
  covers(app, plan, part) and all_build(app, plan.recipes) and places_children_once(app.catalog)
}

// A part that can't be drawn or replaced is left out with all that's inside it, since its children
// may make no sense without it.
fn rewrite(part: Part, plan: Plan, catalog: Catalog) -> Node? {
  claim every app: App {
    if app.knows_recipes(plan.recipes) and result is some(node) { app.knows_node(node) }
  }

  claim if result is some(node) { is_subsequence(node_ids(node), part_ids(part)) }
  claim (result is not none) == plan.recipes.has(part.component)
  claim every app: App {
    if is_exact(app, plan, part) and result is some(node) {
      identical(tree_of(node), part_tree(app, part))
    }
  }

  claim every app: App {
    if covers(app, plan, part) {
      left_of(app, part) == if result is some(node) { found_in(node) } else { [] }
    }
  }

  claim every wanted: Part, app: App {
    if covers(app, plan, part)
        and all_build(app, plan.recipes)
        and keeps_essentials(app, part)
        and is_essential_in(part, wanted) {
      result is some(node) and survives_in(node, wanted, app)
    }
  }

  chosen = choice.alternative_for(part, plan, catalog)
  if chosen is none and not plan.recipes.has(part.component) { return none }

  var children = List<Node>()
  for at, child in part.children {
    invariant every app: App {
      if app.knows_recipes(plan.recipes) { app.knows_nodes(children) }
    }

    // The children that are drawn so far are in the order of those that have been visited.
    invariant is_subsequence(ids_of_nodes(children), ids_of_parts(part.children[..at]))
    invariant every app: App {
      if covers(app, plan, part) {
        found_among(children) == left_among(app, part.children[..at])
      }
    }

    invariant every app: App {
      if is_exact(app, plan, part) {
        identical(trees_of(children), part_trees(app, part.children[..at]))
      }
    }

    invariant every wanted: Part, app: App {
      every i in 0..at {
        if covers(app, plan, part.children[i])
            and all_build(app, plan.recipes)
            and keeps_essentials(app, part.children[i])
            and is_essential_in(part.children[i], wanted) {
          survives_among(children, wanted, app)
        }
      }
    }

    drawn = rewrite(child, plan, catalog)
    proof order.subsequences_join(
      ids_of_nodes(children),
      ids_of_parts(part.children[..at]),
      if drawn is some(node) { node_ids(node) } else { [] },
      part_ids(child),
    )
    if drawn is some(node) { children.push(node) }
  }

  if chosen is some(alternative) { return build(alternative, plan, edit children) }

  built = fill(plan.recipes[part.component], part.properties, edit children)
  proof order.subsequences_join([part.id], [part.id], node_ids(built), ids_of_parts(part.children))
  Node { ..built, id: part.id }
}

// Builds an alternative that arrives whole. Its marker, if it has one, takes all of `unplaced`.
fn build(part: Alternative, plan: Plan, edit unplaced: List<Node>) -> Node {
  var children = List<Node>()
  for child in part.children {
    match child {
      :part(inner) => children.push(build(inner, plan, edit unplaced))
      :marker(_) => children.append(replace(edit unplaced, []))
    }
  }

  built = fill(plan.recipes[part.component], part.properties, edit children)
  Node { ..built, id: part.id }
}

// Whether `given` is these values, and also these children if the recipe has its one slot for them.
spec fn is_given(
  given: Content,
  recipe: Piece,
  values: Map<Name, Value>,
  children: [Node],
) -> Bool {
  identical(given.settings, values.entry_list())
    and (slots_in(recipe.children) == 0
      or (slots_in(recipe.children) == 1 and identical(given.children, trees_of(children))))
}

// Builds a recipe from a part's values. Its slot, if it has one, takes all of `unplaced`.
fn fill(recipe: Piece, values: Map<Name, Value>, edit unplaced: List<Node>) -> Node {
  claim every app: App {
    if app.knows_piece(recipe) and app.knows_nodes(old unplaced) {
      app.knows_node(result) and app.knows_nodes(unplaced)
    }
  }

  claim every given: Content {
    if is_given(given, recipe, values, old unplaced) {
      identical(tree_of(result), filled(recipe, given))
    }
  }

  claim has_slot(recipe) == (slots_in(recipe.children) > 0)
  claim result.id is none
  claim node_ids(result) + ids_of_nodes(unplaced) == ids_of_nodes(old unplaced)
  claim found_in(result) == if has_slot(recipe) { found_among(old unplaced) } else { [] }
  claim if has_slot(recipe) { unplaced.is_empty() } else { identical(unplaced, old unplaced) }
  claim every name, value in values {
    if binds(recipe, name) { holds(result, value) }
  }

  claim every wanted: Part, app: App {
    if survives_among(old unplaced, wanted, app) {
      survives_among(result.children, wanted, app) or survives_among(unplaced, wanted, app)
    }
  }

  properties = values_from(recipe.properties, values)
  var children = List<Node>()
  for at, child in recipe.children {
    invariant any_has_slot(recipe.children[..at]) == (slots_in(recipe.children[..at]) > 0)
    invariant every given: Content {
      if is_given(given, recipe, values, old unplaced) {
        identical(trees_of(children), filled_children(recipe.children[..at], given))
      }
    }

    invariant if any_has_slot(recipe.children[..at]) {
      unplaced.is_empty() and found_among(children) == found_among(old unplaced)
    } else {
      identical(unplaced, old unplaced) and found_among(children).is_empty()
    }

    invariant every name, value in values {
      every earlier in recipe.children[..at] {
        if earlier is :piece(inner) and binds(inner, name) {
          any node in children { node.id is none and holds(node, value) }
        }
      }
    }

    match child {
      :piece(inner) => children.push(fill(inner, values, edit unplaced))
      :slot(_) => children.append(replace(edit unplaced, []))
    }
  }

  Node { component: recipe.component, properties, children }
}

fn values_from(sources: Map<Name, Source>, values: Map<Name, Value>) -> Map<Name, Value> {
  claim identical(result.entry_list(), passed_on(sources.entry_list(), values.entry_list()))
  claim every name, _ in result { sources.has(name) }
  claim every name, source in sources {
    if source is :from(origin) and values.has(origin) {
      result.has(name) and identical(result[name], values[origin])
    }
  }

  var properties = Map<Name, Value>()
  for name, source in sources {
    match source {
      :value(fixed) => properties[name] = fixed
      :from(origin) => if values.get(origin) is some(given) { properties[name] = given }
    }
  }

  properties
}
