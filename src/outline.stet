// What it means for parts to stay where the designer put them. Only claims use this.
import ./alternative { Alternative, Item }
import ./alternative_rules { replacement }
import ./component { Name }
import ./drawing { draws, keeps_children }
import ./known { App }
import ./rewrite { Node }
import ./screen { Part }

// A part's id, and the parts that are directly inside it, in order.
pub spec data Outline { id: Name, inside: List<Outline> }

// The parts that an app finds in this node, when it looks through the nodes that fallbacks added.
pub spec fn found_in(node: Node) -> [Outline] {
  inside = found_among(node.children)
  if node.id is some(id) { [Outline { id, inside }] } else { inside }
}

pub spec fn found_among(nodes: [Node]) -> [Outline] { nodes.flat_map(node => found_in(node)) }

// What has to be left of this part. A part may go only if an alternative takes its place, if the
// release can't draw it, or if what stands in for its parent has no place for children.
pub spec fn left_of(app: App, part: Part) -> [Outline] {
  if replacement(app, part) is some(chosen) {
    return [
      in_place_of(app, chosen, Outline { id: part.id, inside: left_among(app, part.children) }),
    ]
  }

  if not draws(app, part.component) { return [] }
  inside = if keeps_children(app, part.component) { left_among(app, part.children) } else { [] }
  [Outline { id: part.id, inside }]
}

pub spec fn left_among(app: App, parts: [Part]) -> [Outline] {
  parts.flat_map(part => left_of(app, part))
}

// Every one of the alternative's own parts, with what's inside the original at the marker. Only
// that may go, if the part around the marker has no place for children.
pub spec fn in_place_of(app: App, part: Alternative, original: Outline) -> Outline {
  has_place = keeps_children(app, part.component)
  Outline { id: part.id, inside: items_in_place(app, part.children, has_place, original) }
}

pub spec fn items_in_place(
  app: App,
  items: [Item],
  has_place: Bool,
  original: Outline,
) -> [Outline] {
  items.flat_map(item => match item {
    :part(inner) => [in_place_of(app, inner, original)]
    :marker(_) => if has_place { original.inside } else { [] }
  })
}
