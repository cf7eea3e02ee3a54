// What an app gets when its release isn't recorded, and patches one that is.
import ./catalog { Catalog }
import ./choice
import ./component { Name }
import ./plan { Plan }
import ./release { Release }
import ./rewrite { Node }
import ./screen { Part, Screen, components_of }

// Returns what the base gets, unless that doesn't suit what engineers have registered about the
// hotfix. Then it returns what the hotfix would get if it were recorded.
pub fn for_hotfix(screen: Screen, catalog: Catalog, hotfix: Release, base: Release) -> Node? {
  root = try rewrite.for_release(screen, catalog, base)
  if knows_all(root, catalog, hotfix)
      and not has_needless_alternative(root, screen, catalog, hotfix) {
    return root
  }

  rewrite.for_release(screen, catalog, hotfix)
}

fn knows_all(node: Node, catalog: Catalog, release: Release) -> Bool {
  component = catalog.components.get(node.component) else return false
  component.releases.has(release)
    and node.properties.all((name, _) => {
      component.properties.get(name) is some(property)
        and (property.releases is not some(support) or support.has(release))
    })
    and node.children.all(child => knows_all(child, catalog, release))
}

// Whether the tree has an alternative in place of a part that the release could have had itself.
fn has_needless_alternative(
  root: Node,
  screen: Screen,
  catalog: Catalog,
  release: Release,
) -> Bool {
  if not screen.root.has_alternatives() { return false }

  var sent = Set<Name>()
  add_ids(root, edit sent)
  replaced = replaced_parts(screen.root, sent)
  if replaced.is_empty() { return false }

  plan = Plan(catalog, catalog.reachable_from(components_of(replaced)), release)
  replaced.any(part => choice.can_have(part, plan, catalog))
}

fn add_ids(node: Node, edit ids: Set<Name>) {
  if node.id is some(id) { ids.add(id) }
  for child in node.children { add_ids(child, edit ids) }
}

// The parts that have an alternative with one of these ids.
fn replaced_parts(part: Part, sent: Set<Name>) -> List<read Part> {
  var replaced = List<read Part>()
  if part.alternatives().any(it => sent.has(it.id)) { replaced.push(part) }
  for child in part.children { replaced.append(replaced_parts(child, sent)) }
  replaced
}
