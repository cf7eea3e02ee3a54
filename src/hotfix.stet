// What an app gets when its release isn't recorded, and patches one that is.
import ./alternative_rules { has_alternatives, is_replaced_in, replaces_only_if_needed }
import ./catalog { Catalog }
import ./choice
import ./component { Name }
import ./essentials { can_be_sent }
import ./known { App, patches }
import ./order { node_ids }
import ./plan { Plan }
import ./release { Release }
import ./rewrite { Node }
import ./screen { Part, Screen, components_of }
import ./state { State }

// The highest recorded release below this one that has its platform and its first two numbers. In
// the table's order, that can only be the one just before it.
pub fn base_of(state: State, release: Release) -> Release? {
  claim if result is some(base) { state.is_recorded(base) and patches(release, base) }

  key = try state.releases.all().before(release.key()).reversed().limit(1).keys().first()
  previous = Release.from_key(key)
  if release.patches(previous) { previous } else { none }
}

// Returns what the base gets, unless that doesn't suit what engineers have registered about the
// hotfix. Then it returns what the hotfix would get if it were recorded. But a needless alternative
// is better than no screen.
pub fn for_hotfix(screen: Screen, catalog: Catalog, hotfix: Release, base: Release) -> Node? {
  spec app = App { catalog, release: hotfix }
  claim if result is some(root) { app.knows_node(root) }
  claim if rewrite.for_release(screen, catalog, base) is some(root) {
    if app.knows_node(root)
        and (replaces_only_if_needed(app, screen.root, root) or not can_be_sent(app, screen)) {
      identical(result, some(root))
    } else {
      identical(result, rewrite.for_release(screen, catalog, hotfix))
    }
  } else {
    result is none
  }

  claim terminates

  root = try rewrite.for_release(screen, catalog, base)
  if not knows_all(root, catalog, hotfix) { return rewrite.for_release(screen, catalog, hotfix) }
  if not has_needless_alternative(root, screen, catalog, hotfix) { return root }
  rewrite.for_release(screen, catalog, hotfix) else root
}

fn knows_all(node: Node, catalog: Catalog, release: Release) -> Bool {
  claim result == App { catalog, release }.knows_node(node)

  component = catalog.components.get(node.component) else return false
  component.releases.has(release)
    and node.properties.all((name, _) => {
      component.properties.get(name) is some(property)
        and (property.releases is not some(support) or support.has(release))
    })
    and node.children.all(child => knows_all(child, catalog, release))
}

// Whether the tree has an alternative in place of a part that the release could have had itself.
fn has_needless_alternative(
  root: Node,
  screen: Screen,
  catalog: Catalog,
  release: Release,
) -> Bool {
  claim result != replaces_only_if_needed(App { catalog, release }, screen.root, root)

  if not screen.root.has_alternatives() { return false }

  var sent = Set<Name>()
  add_ids(root, edit sent)
  replaced = replaced_parts(screen.root, sent)
  prove every wanted: Part {
    is_replaced_in(screen.root, wanted, root) == any it in replaced { identical(it, wanted) }
  }

  if replaced.is_empty() { return false }

  plan = Plan(catalog, catalog.reachable_from(components_of(replaced)), release)
  replaced.any(part => choice.can_have(part, plan, catalog))
}

fn add_ids(node: Node, edit ids: Set<Name>) {
  claim every id: Name { ids.has(id) == ((old ids).has(id) or node_ids(node).has(id)) }

  if node.id is some(id) { ids.add(id) }
  for child in node.children { add_ids(child, edit ids) }
}

// The parts that have an alternative with one of these ids.
fn replaced_parts(part: Part, sent: Set<Name>) -> List<read Part> {
  claim every wanted: Part, root: Node {
    if every id: Name { sent.has(id) == node_ids(root).has(id) } {
      is_replaced_in(part, wanted, root) == any it in result { identical(it, wanted) }
    }
  }

  var replaced = List<read Part>()
  if part.alternatives().any(it => sent.has(it.id)) { replaced.push(part) }
  for at, child in part.children {
    invariant every wanted: Part, root: Node {
      if every id: Name { sent.has(id) == node_ids(root).has(id) } {
        (any it in replaced { identical(it, wanted) })
          == ((identical(part, wanted) and any it in part.alternatives() { sent.has(it.id) })
            or any i in 0..at { is_replaced_in(part.children[i], wanted, root) })
      }
    }

    replaced.append(replaced_parts(child, sent))
  }

  replaced
}
