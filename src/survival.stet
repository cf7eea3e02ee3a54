// What it means for an essential part to survive. Only claims use this.
import ./alternative_rules { arrives_whole, replacement }
import ./component { Name, Value }
import ./drawing { shows }
import ./essentials { has_component, is_essential, is_or_contains_essential, is_vital }
import ./filling { places_children_once }
import ./known { App }
import ./rewrite { Node }
import ./screen { Part }
import ./telling
import ./tree { part_tree, tree_of }

// Whether `wanted` is an essential part of `tree`.
pub spec fn is_essential_in(tree: Part, wanted: Part) -> Bool {
  (identical(tree, wanted) and is_essential(tree))
    or any child in tree.children { is_essential_in(child, wanted) }
}

// Whether some node of `tree` stands for the part.
pub spec fn survives_in(tree: Node, part: Part, app: App) -> Bool {
  stands_for(tree, part, app) or any child in tree.children { survives_in(child, part, app) }
}

pub spec fn survives_among(trees: [Node], part: Part, app: App) -> Bool {
  any tree in trees { survives_in(tree, part, app) }
}

// Whether the node is the part's, and has each value that the part can't go without. Or it's that
// of the part's alternative, which arrives whole.
pub spec fn stands_for(node: Node, part: Part, app: App) -> Bool {
  (not places_children_once(app.catalog) or identical(tree_of(node), part_tree(app, part)))
    and if replacement(app, part) is some(chosen) {
      node.id == chosen.id and arrives_whole(app, chosen)
    } else {
      node.id == part.id and every name, value in part.properties {
        if is_vital(part, name, app.catalog) {
          shows(app, part.component, name) and holds(node, value)
        }
      }
    }
}

// This looks in the nodes that a fallback added, and not in those of other parts.
pub spec fn holds(tree: Node, wanted: Value) -> Bool {
  (any _, value in tree.properties { identical(value, wanted) })
    or any child in tree.children { child.id is none and holds(child, wanted) }
}

// A vital value is never lost behind an equal one. If the designer had given it any other, the
// part's node would be different.
pub proof fn vital_value_matters(node: Node, part: Part, edited: Part, name: Name, app: App) {
  require places_children_once(app.catalog), stands_for(node, part, app)
  require replacement(app, part) is none
  require part.properties.has(name), is_vital(part, name, app.catalog)
  require identical(edited, Part { ..part, properties: edited.properties })
  require not identical(edited.properties.get(name), part.properties.get(name))
  claim not stands_for(node, edited, app)

  telling.tree_tells_the_value(app, part, edited, name)
}

pub proof fn essential_is_noticed(tree: Part, wanted: Part) {
  about is_essential_in(tree, wanted)
  claim if is_essential_in(tree, wanted) { is_or_contains_essential(tree) }
}

// The screens' index of components finds every essential part.
pub proof fn essentials_are_indexed() {
  claim every tree: Part, wanted: Part {
    if is_essential_in(tree, wanted) { has_component(tree, wanted.component) }
  } by {
    essential_is_indexed(tree, wanted)
  }
}

proof fn essential_is_indexed(tree: Part, wanted: Part) {
  claim if is_essential_in(tree, wanted) { has_component(tree, wanted.component) }
}
