// Rewrites a screen into the tree that one release is sent.
import json { Json }
import ./alternative { Alternative }
import ./alternative_rules {
  arrives_whole, is_drawn, markers_in, marks_children_once, places_children, replacement,
}
import ./catalog { Catalog }
import ./choice
import ./component { Name, Value }
import ./essentials { can_be_sent, keeps_essentials }
import ./fallback { Piece, Source }
import ./filling { all_build, filled, filled_children, places_children_once, slots_in }
import ./known { App }
import ./order {
  Reading, ids_of_nodes, is_subsequence, items_around, node_ids, reading_among, reading_around,
  reading_of,
}
import ./outline {
  Outline, found_among, found_in, in_place_of, items_in_place, left_among, left_of,
}
import ./plan { Plan }
import ./recipe { any_has_slot, binds, covers, covers_alternative, has_slot }
import ./release { Release }
import ./screen { Part, Screen }
import ./survival { holds, is_essential_in, survives_among, survives_in }
import ./tree {
  Content, alternative_tree, item_trees, part_tree, part_trees, passed_on, tree_of, trees_of,
}

// Each part that survives becomes one node with its id. The nodes that a fallback adds have none.
pub data Node is Json {
  id: Name? = none,
  component: Name,
  properties: Map<Name, Value>,
  children: List<Node>,
}

// Returns none if the release would lose the screen's root, or an essential part.
pub fn for_release(screen: Screen, catalog: Catalog, release: Release) -> Node? {
  spec app = App { catalog, release }
  claim (result is not none) == can_be_sent(app, screen)
  claim if result is some(root) { app.knows_node(root) }

  // A screen whose alternative has two markers is never stored.
  spec is_marked_once = marks_children_once(screen.root)
  claim if result is some(root) and is_marked_once {
    is_subsequence(node_ids(root), reading_of(app, screen.root))
  }

  claim if result is some(root) and is_marked_once { found_in(root) == left_of(app, screen.root) }
  claim if result is some(root) and is_marked_once and places_children_once(catalog) {
    identical(tree_of(root), part_tree(app, screen.root))
  }

  claim every part: Part {
    if result is some(root) and is_marked_once and is_essential_in(screen.root, part) {
      survives_in(root, part, app)
    }
  }

  claim terminates

  plan = Plan(catalog, catalog.reachable_from(screen.components()), release)
  prove covers(app, plan, catalog, screen.root)
  if not choice.can_be_sent(screen, plan, catalog) { return none }
  rewrite(screen.root, plan, catalog)
}

// Whether the plan is the app's, and the part is on a screen that it can be sent.
spec fn is_ready(app: App, plan: Plan, catalog: Catalog, part: Part) -> Bool {
  covers(app, plan, catalog, part)
    and all_build(app, plan.recipes)
    and keeps_essentials(app, part)
    and marks_children_once(part)
}

// A part that can't be drawn or replaced is left out with all that's inside it, since its children
// may make no sense without it.
fn rewrite(part: Part, plan: Plan, catalog: Catalog) -> Node? {
  claim every app: App {
    if app.knows_recipes(plan.recipes) and result is some(node) { app.knows_node(node) }
  }

  claim every app: App {
    if covers(app, plan, catalog, part) and keeps_essentials(app, part) {
      (result is not none) == is_drawn(app, part)
    }
  }

  claim every app: App {
    if is_ready(app, plan, catalog, part) and result is some(node) {
      is_subsequence(node_ids(node), reading_of(app, part))
    }
  }

  claim every app: App {
    if is_ready(app, plan, catalog, part)
        and places_children_once(catalog)
        and result is some(node) {
      identical(tree_of(node), part_tree(app, part))
    }
  }

  claim every app: App {
    if is_ready(app, plan, catalog, part) {
      left_of(app, part) == if result is some(node) { found_in(node) } else { [] }
    }
  }

  claim every wanted: Part, app: App {
    if is_ready(app, plan, catalog, part) and is_essential_in(part, wanted) {
      result is some(node) and survives_in(node, wanted, app)
    }
  }

  chosen = choice.replacement(part, plan, catalog)
  if chosen is none and not plan.recipes.has(part.component) { return none }

  var children = List<Node>()
  for at, child in part.children {
    invariant every app: App {
      if app.knows_recipes(plan.recipes) { app.knows_nodes(children) }
    }

    // The children that are drawn so far are in the order of those that have been visited.
    invariant every app: App {
      if is_ready(app, plan, catalog, part) {
        is_subsequence(ids_of_nodes(children), reading_among(app, part.children[..at]))
      }
    }

    invariant every app: App {
      if is_ready(app, plan, catalog, part) {
        found_among(children) == left_among(app, part.children[..at])
      }
    }

    invariant every app: App {
      if is_ready(app, plan, catalog, part) and places_children_once(catalog) {
        identical(trees_of(children), part_trees(app, part.children[..at]))
      }
    }

    invariant every wanted: Part, app: App {
      every i in 0..at {
        if is_ready(app, plan, catalog, part) and is_essential_in(part.children[i], wanted) {
          survives_among(children, wanted, app)
        }
      }
    }

    prove every app: App {
      if is_ready(app, plan, catalog, part) { is_ready(app, plan, catalog, child) }
    }

    drawn = rewrite(child, plan, catalog)
    spec drawn_ids = if drawn is some(node) { node_ids(node) } else { [] }
    prove every app: App {
      if is_ready(app, plan, catalog, part) {
        is_subsequence(
          ids_of_nodes(children) + drawn_ids,
          reading_among(app, part.children[..at]) + reading_of(app, child),
        )
      }
    } by {
      order.subsequences_join(
        ids_of_nodes(children),
        reading_among(app, part.children[..at]),
        drawn_ids,
        reading_of(app, child),
      )
    }

    if drawn is some(node) { children.push(node) }
  }

  if chosen is some(alternative) { return build(alternative, plan, edit children) }

  built = fill(plan.recipes[part.component], part.properties, edit children)
  prove every app: App {
    if is_ready(app, plan, catalog, part) {
      is_subsequence([part.id] + node_ids(built), [part.id] + reading_among(app, part.children))
    }
  } by {
    order.subsequences_join(
      [part.id],
      [part.id],
      node_ids(built),
      reading_among(app, part.children),
    )
  }

  Node { ..built, id: part.id }
}

// Builds an alternative that arrives whole. Its marker, if it has one, takes all of `unplaced`.
fn build(part: Alternative, plan: Plan, edit unplaced: List<Node>) -> Node {
  spec markers = markers_in(part.children)
  claim if markers > 0 { unplaced.is_empty() } else { identical(unplaced, old unplaced) }
  claim result.id == part.id
  claim every app: App {
    if app.knows_recipes(plan.recipes) and app.knows_nodes(old unplaced) { app.knows_node(result) }
  }

  claim every inside: Reading {
    if markers == 0 or is_subsequence(ids_of_nodes(old unplaced), inside.ids) {
      is_subsequence(node_ids(result), reading_around(part, inside))
    }
  }

  claim every app: App, original: Content {
    if all_build(app, plan.recipes)
        and places_children_once(app.catalog)
        and (markers == 0
          or (markers == 1 and identical(original.children, trees_of(old unplaced)))) {
      identical(tree_of(result), alternative_tree(app, part, original))
    }
  }

  claim every app: App, original: Outline {
    if covers_alternative(app, plan, part)
        and arrives_whole(app, part)
        and (markers == 0 or (markers == 1 and original.inside == found_among(old unplaced))) {
      found_in(result) == [in_place_of(app, part, original)]
    }
  }

  claim every wanted: Part, app: App {
    if covers_alternative(app, plan, part)
        and places_children(app, part)
        and markers == 1
        and survives_among(old unplaced, wanted, app) {
      survives_among(result.children, wanted, app)
    }
  }

  var children = List<Node>()
  for at, child in part.children {
    spec done = part.children[..at]

    invariant if markers_in(done) > 0 {
      unplaced.is_empty()
    } else {
      identical(unplaced, old unplaced)
    }

    invariant every app: App {
      if app.knows_recipes(plan.recipes) and app.knows_nodes(old unplaced) {
        app.knows_nodes(children)
      }
    }

    invariant every inside: Reading {
      if markers == 0 or is_subsequence(ids_of_nodes(old unplaced), inside.ids) {
        is_subsequence(ids_of_nodes(children), items_around(done, inside))
      }
    }

    invariant every app: App, original: Content {
      if all_build(app, plan.recipes)
          and places_children_once(app.catalog)
          and (markers == 0
            or (markers == 1 and identical(original.children, trees_of(old unplaced)))) {
        identical(trees_of(children), item_trees(app, done, original))
      }
    }

    invariant every app: App, original: Outline {
      if covers_alternative(app, plan, part)
          and arrives_whole(app, part)
          and (markers == 0 or (markers == 1 and original.inside == found_among(old unplaced))) {
        found_among(children) == items_in_place(app, done, true, original)
      }
    }

    invariant every wanted: Part, app: App {
      every i in 0..at {
        if covers_alternative(app, plan, part)
            and markers == 1
            and (part.children[i] is not :part(inner) or places_children(app, inner))
            and survives_among(old unplaced, wanted, app) {
          survives_among(children, wanted, app)
        }
      }
    }

    spec earlier = ids_of_nodes(children)
    spec added = ids_of_nodes(unplaced)
    match child {
      :part(inner) => {
        node = build(inner, plan, edit unplaced)
        proof order.follow(earlier, done, node_ids(node), child)
        children.push(node)
      }
      :marker(_) => {
        proof order.follow(earlier, done, added, child)
        children.append(replace(edit unplaced, []))
      }
    }
  }

  built = fill(plan.recipes[part.component], part.properties, edit children)
  prove every inside: Reading {
    if is_subsequence(node_ids(built), items_around(part.children, inside)) {
      is_subsequence([part.id] + node_ids(built), reading_around(part, inside))
    }
  } by {
    order.subsequences_join(
      [part.id],
      [part.id],
      node_ids(built),
      items_around(part.children, inside),
    )
  }

  Node { ..built, id: part.id }
}

// Whether `given` is these values, and also these children if the recipe has its one slot for them.
spec fn is_given(
  given: Content,
  recipe: Piece,
  values: Map<Name, Value>,
  children: [Node],
) -> Bool {
  identical(given.settings, values.entry_list())
    and (slots_in(recipe.children) == 0
      or (slots_in(recipe.children) == 1 and identical(given.children, trees_of(children))))
}

// Builds a recipe from a part's values. Its slot, if it has one, takes all of `unplaced`.
fn fill(recipe: Piece, values: Map<Name, Value>, edit unplaced: List<Node>) -> Node {
  claim every app: App {
    if app.knows_piece(recipe) and app.knows_nodes(old unplaced) {
      app.knows_node(result) and app.knows_nodes(unplaced)
    }
  }

  claim every given: Content {
    if is_given(given, recipe, values, old unplaced) {
      identical(tree_of(result), filled(recipe, given))
    }
  }

  claim has_slot(recipe) == (slots_in(recipe.children) > 0)
  claim result.id is none
  claim node_ids(result) + ids_of_nodes(unplaced) == ids_of_nodes(old unplaced)
  claim found_in(result) == if has_slot(recipe) { found_among(old unplaced) } else { [] }
  claim if has_slot(recipe) { unplaced.is_empty() } else { identical(unplaced, old unplaced) }
  claim every name, value in values {
    if binds(recipe, name) { holds(result, value) }
  }

  claim every wanted: Part, app: App {
    if survives_among(old unplaced, wanted, app) {
      survives_among(result.children, wanted, app) or survives_among(unplaced, wanted, app)
    }
  }

  properties = values_from(recipe.properties, values)
  var children = List<Node>()
  for at, child in recipe.children {
    invariant any_has_slot(recipe.children[..at]) == (slots_in(recipe.children[..at]) > 0)
    invariant every given: Content {
      if is_given(given, recipe, values, old unplaced) {
        identical(trees_of(children), filled_children(recipe.children[..at], given))
      }
    }

    invariant if any_has_slot(recipe.children[..at]) {
      unplaced.is_empty() and found_among(children) == found_among(old unplaced)
    } else {
      identical(unplaced, old unplaced) and found_among(children).is_empty()
    }

    invariant every name, value in values {
      every earlier in recipe.children[..at] {
        if earlier is :piece(inner) and binds(inner, name) {
          any node in children { node.id is none and holds(node, value) }
        }
      }
    }

    match child {
      :piece(inner) => children.push(fill(inner, values, edit unplaced))
      :slot(_) => children.append(replace(edit unplaced, []))
    }
  }

  Node { component: recipe.component, properties, children }
}

fn values_from(sources: Map<Name, Source>, values: Map<Name, Value>) -> Map<Name, Value> {
  claim identical(result.entry_list(), passed_on(sources.entry_list(), values.entry_list()))
  claim every name, _ in result { sources.has(name) }
  claim every name, source in sources {
    if source is :from(origin) and values.has(origin) {
      result.has(name) and identical(result[name], values[origin])
    }
  }

  var properties = Map<Name, Value>()
  for name, source in sources {
    match source {
      :value(fixed) => properties[name] = fixed
      :from(origin) => if values.get(origin) is some(given) { properties[name] = given }
    }
  }

  properties
}
