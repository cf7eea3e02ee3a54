// What an app gets when its release isn't recorded, and patches one that is.
import ./catalog { Catalog }
import ./release { Release }
import ./rewrite { Node }
import ./screen { Screen }

// Returns what the base gets, unless that doesn't suit what engineers have registered about the
// hotfix. Then it returns what the hotfix would get if it were recorded.
pub fn for_hotfix(screen: Screen, catalog: Catalog, hotfix: Release, base: Release) -> Node? {
  root = try rewrite.for_release(screen, catalog, base)
  if knows_all(root, catalog, hotfix) { return root }
  rewrite.for_release(screen, catalog, hotfix)
}

fn knows_all(node: Node, catalog: Catalog, release: Release) -> Bool {
  component = catalog.components.get(node.component) else return false
  component.releases.has(release)
    and node.properties.all((name, _) => {
      component.properties.get(name) is some(property)
        and (property.releases is not some(support) or support.has(release))
    })
    and node.children.all(child => knows_all(child, catalog, release))
}
