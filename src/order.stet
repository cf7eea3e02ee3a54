// What it means for parts to keep their order. Only claims use this.
import ./component { Name }
import ./rewrite { Node }
import ./screen { Part }

// The ids in reading order, in which a parent comes before its children.
pub spec fn part_ids(part: Part) -> [Name] { [part.id] + ids_of_parts(part.children) }
pub spec fn ids_of_parts(parts: [Part]) -> [Name] { parts.flat_map(part => part_ids(part)) }

pub spec fn node_ids(node: Node) -> [Name] {
  if node.id is some(id) { [id] + ids_of_nodes(node.children) } else { ids_of_nodes(node.children) }
}

pub spec fn ids_of_nodes(nodes: [Node]) -> [Name] { nodes.flat_map(node => node_ids(node)) }

// Whether `kept` is what's left after crossing out some of `whole`.
pub spec fn is_subsequence(kept: [Name], whole: [Name]) -> Bool {
  if kept.size == 0 { return true }
  if whole.size == 0 { return false }
  rest = whole[..whole.size - 1]
  is_subsequence(kept, rest)
    or (kept[kept.size - 1] == whole[whole.size - 1]
      and is_subsequence(kept[..kept.size - 1], rest))
}

pub proof fn subsequences_join(kept: [Name], whole: [Name], more_kept: [Name], more: [Name]) {
  require is_subsequence(kept, whole), is_subsequence(more_kept, more)
  claim is_subsequence(kept + more_kept, whole + more)

  if more.size > 0 {
    rest = more[..more.size - 1]
    if is_subsequence(more_kept, rest) {
      subsequences_join(kept, whole, more_kept, rest)
    } else {
      subsequences_join(kept, whole, more_kept[..more_kept.size - 1], rest)
    }
  }
}
