// What it means for parts to stay where the designer put them. Only claims use this.
import ./component { Name }
import ./drawing { draws, keeps_children }
import ./known { App }
import ./rewrite { Node }
import ./screen { Part }

// A part's id, and the parts that are directly inside it, in order.
pub spec data Outline { id: Name, inside: List<Outline> }

// The parts that an app finds in this node, when it looks through the nodes that fallbacks added.
pub spec fn found_in(node: Node) -> [Outline] {
  inside = found_among(node.children)
  if node.id is some(id) { [Outline { id, inside }] } else { inside }
}

pub spec fn found_among(nodes: [Node]) -> [Outline] { nodes.flat_map(node => found_in(node)) }

// What has to be left of this part. A part may go only if the release can't draw it, or if what
// stands in for its parent has no place for children.
pub spec fn left_of(app: App, part: Part) -> [Outline] {
  if not draws(app, part.component) { return [] }
  inside = if keeps_children(app, part.component) { left_among(app, part.children) } else { [] }
  [Outline { id: part.id, inside }]
}

pub spec fn left_among(app: App, parts: [Part]) -> [Outline] {
  parts.flat_map(part => left_of(app, part))
}
