// What it means for an essential part to survive. Only claims use this.
import ./catalog { Catalog }
import ./component { Name, Value }
import ./essentials { has_essentials, is_essential, is_vital }
import ./rewrite { Node }
import ./screen { Part }

// Whether `wanted` is an essential part of `tree`.
pub spec fn is_essential_in(tree: Part, wanted: Part) -> Bool {
  (identical(tree, wanted) and is_essential(tree))
    or any child in tree.children { is_essential_in(child, wanted) }
}

// Whether some node of `tree` has the part's id, and holds each value that the part can't go
// without.
pub spec fn survives_in(tree: Node, part: Part, catalog: Catalog) -> Bool {
  (tree.id == part.id and holds_vital_values(tree, part, catalog))
    or any child in tree.children { survives_in(child, part, catalog) }
}

pub spec fn survives_among(trees: [Node], part: Part, catalog: Catalog) -> Bool {
  any tree in trees { survives_in(tree, part, catalog) }
}

pub spec fn holds_vital_values(tree: Node, part: Part, catalog: Catalog) -> Bool {
  every name, value in part.properties {
    if is_vital(part, name, catalog) { holds(tree, value) }
  }
}

pub spec fn holds(tree: Node, wanted: Value) -> Bool {
  (any _, value in tree.properties { identical(value, wanted) })
    or any child in tree.children { holds(child, wanted) }
}

pub proof fn essential_is_noticed(tree: Part, wanted: Part) {
  about is_essential_in(tree, wanted)
  claim if is_essential_in(tree, wanted) { has_essentials(tree) }
}
