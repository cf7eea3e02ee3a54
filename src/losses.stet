// What releases would lose of a screen.
import json { Json }
import ./catalog { Catalog }
import ./component { Name }
import ./plan { Plan }
import ./release { RecordedRelease, Release }
import ./screen { Part, Screen }

pub data DroppedProperty { part: Name, property: Name }

pub data Losses is Json {
  // The release isn't sent the screen at all unless this is empty.
  essential: List<Text> = [],
  dropped_parts: List<Name> = [],
  // These parts are drawn by a fallback.
  rebuilt_parts: List<Name> = [],
  dropped_properties: List<DroppedProperty> = [],
}

pub fn for_release(screen: Screen, catalog: Catalog, release: Release) -> Losses {
  plan = Plan(catalog, catalog.reachable_from(screen.components()), release)
  unmet = screen.needs().filter(it => not it.need.is_met(plan, catalog))
  var losses = Losses { essential: unmet.map(it => it.need.describe(it.part)) }
  losses.add(screen.root, plan)
  losses
}

fn Losses.add(edit self, part: Part, plan: Plan) {
  recipe = plan.recipes.get(part.component) else return @drop(part)
  if recipe.component != part.component { @rebuilt_parts.push(part.id) }

  for property, _ in part.properties {
    if not recipe.shows(property) {
      @dropped_properties.push(DroppedProperty { part: part.id, property })
    }
  }

  keeps_children = recipe.slot_count() > 0
  for child in part.children {
    if keeps_children { @add(child, plan) } else { @drop(child) }
  }
}

fn Losses.drop(edit self, part: Part) {
  @dropped_parts.push(part.id)
  for child in part.children { @drop(child) }
}

// The customers whose releases would all lose the same things.
pub data Group is Json { customers: Int, releases: List<RecordedRelease>, losses: Losses }

// The largest group comes first.
pub fn by_group(screen: Screen, catalog: Catalog, releases: [RecordedRelease]) -> List<Group> {
  by_losses = releases.group_by(it => for_release(screen, catalog, it.release()))
  var groups = by_losses.map((losses, members) => {
    Group { customers: members.sum(it => Int(it.customers)), releases: members, losses }
  })

  groups.sort_by(group => -group.customers)
  groups
}
