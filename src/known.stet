// What it means for a release to know something. Only claims use this, and it calls none of the
// code that they're about.
import ./catalog { Catalog }
import ./component { Name }
import ./fallback { Child, Piece }
import ./release { Release, Span, Support, Version }
import ./rewrite { Node }

pub spec fn is_older(first: Version, second: Version) -> Bool {
  if first.major != second.major { return first.major < second.major }
  if first.minor != second.minor { return first.minor < second.minor }
  first.patch < second.patch
}

// Whether `hotfix` is newer, on the same platform and with the same first two numbers.
pub spec fn patches(hotfix: Release, earlier: Release) -> Bool {
  hotfix.platform == earlier.platform
    and hotfix.version.major == earlier.version.major
    and hotfix.version.minor == earlier.version.minor
    and hotfix.version.patch > earlier.version.patch
}

pub spec fn understands(release: Release, support: Support) -> Bool {
  span = (if release.platform is :ios { support.ios } else { support.android }) else return false
  not is_older(release.version, span.from)
    and (span.before is not some(end) or is_older(release.version, end))
}

// A release, with all that's been registered about it.
pub spec data App { catalog: Catalog, release: Release }

pub spec fn App.knows_component(self, name: Name) -> Bool {
  @catalog.components.get(name) is some(component) and understands(@release, component.releases)
}

pub spec fn App.knows_property(self, owner: Name, name: Name) -> Bool {
  @catalog.components.get(owner) is some(component)
    and component.properties.get(name) is some(property)
    and (property.releases is not some(support) or understands(@release, support))
}

pub spec fn App.knows_piece(self, piece: Piece) -> Bool {
  @knows_component(piece.component)
    and (every name, _ in piece.properties { @knows_property(piece.component, name) })
    and every child in piece.children { child is not :piece(inner) or @knows_piece(inner) }
}

pub spec fn App.knows_children(self, children: [Child]) -> Bool {
  every child in children { child is not :piece(inner) or @knows_piece(inner) }
}

pub spec fn App.knows_recipes(self, recipes: Map<Name, Piece>) -> Bool {
  every _, recipe in recipes { @knows_piece(recipe) }
}

pub spec fn App.knows_node(self, node: Node) -> Bool {
  @knows_component(node.component)
    and (every name, _ in node.properties { @knows_property(node.component, name) })
    and every child in node.children { @knows_node(child) }
}

pub spec fn App.knows_nodes(self, nodes: [Node]) -> Bool {
  every node in nodes { @knows_node(node) }
}
