// Whether one release gets a part itself, or one of its alternatives. Each function is named after
// the one in alternative_rules.stet or essentials.stet that it's proved to agree with.
import ./alternative { Alternative }
import ./alternative_rules
import ./catalog { Catalog }
import ./essentials { keeps_essentials }
import ./known { App }
import ./need { Need }
import ./plan { Plan }
import ./recipe { covers, covers_alternative }
import ./screen { Part, Screen }

// Whether the release gets something for the screen's root, and loses no essential part.
pub fn can_be_sent(screen: Screen, plan: Plan, catalog: Catalog) -> Bool {
  claim every app: App {
    if covers(app, plan, catalog, screen.root) { result == essentials.can_be_sent(app, screen) }
  }

  is_served(screen.root, plan, catalog) and all_keep_essentials(screen.root.children, plan, catalog)
}

// Whether the release can draw the part itself, and keep all that's essential in it.
pub fn can_have(part: Part, plan: Plan, catalog: Catalog) -> Bool {
  claim every app: App {
    if covers(app, plan, catalog, part) { result == alternative_rules.can_have(app, part) }
  }

  is_enough(part, plan, catalog) and all_keep_essentials(part.children, plan, catalog)
}

fn all_keep_essentials(parts: [Part], plan: Plan, catalog: Catalog) -> Bool {
  claim every app: App {
    if every part in parts { covers(app, plan, catalog, part) } {
      result == every part in parts { keeps_essentials(app, part) }
    }
  }

  for part in parts {
    if not part.is_or_contains_essential() { continue }
    if not is_served(part, plan, catalog) { return false }
    if not all_keep_essentials(part.children, plan, catalog) { return false }
  }

  true
}

fn is_served(part: Part, plan: Plan, catalog: Catalog) -> Bool {
  claim every app: App {
    if covers(app, plan, catalog, part) { result == alternative_rules.is_served(app, part) }
  }

  is_enough(part, plan, catalog) or first_standing_in(part, plan) is not none
}

// The alternative that the release gets in the part's place, on a screen that it can be sent. On
// such a screen nothing essential is lost further in, so this needn't decide the parts inside.
pub fn replacement(part: Part, plan: Plan, catalog: Catalog) -> read Alternative? {
  claim every app: App {
    if covers(app, plan, catalog, part) and keeps_essentials(app, part) {
      identical(result, alternative_rules.replacement(app, part))
    }
  }

  if part.alternatives().is_empty() or is_enough(part, plan, catalog) { return none }
  first_standing_in(part, plan)
}

// Whether the part itself is drawn, with its vital values and a place for any essential part
// inside.
fn is_enough(part: Part, plan: Plan, catalog: Catalog) -> Bool {
  claim every app: App {
    if covers(app, plan, catalog, part) { result == alternative_rules.is_enough(app, part) }
  }

  component = part.component
  plan.recipes.has(component)
    and (not part.is_essential()
      or Need { component, aspect: :required_properties }.is_met(plan, catalog))
    and part.essential_properties.all(name => plan.recipes[component].shows(name))
    and (not part.contains_essential() or plan.recipes[component].slot_count() > 0)
}

fn first_standing_in(part: Part, plan: Plan) -> read Alternative? {
  claim every app: App {
    if every it in part.alternatives() { covers_alternative(app, plan, it) } {
      identical(result, alternative_rules.first_standing_in(app, part))
    }
  }

  needs_place = part.contains_essential()
  part.alternatives().first_where(it => {
    arrives_whole(it, plan) and (not needs_place or places_children(it, plan))
  })
}

fn arrives_whole(part: Alternative, plan: Plan) -> Bool {
  claim every app: App {
    if covers_alternative(app, plan, part) { result == alternative_rules.arrives_whole(app, part) }
  }

  recipe = plan.recipes.get(part.component) else return false
  if not part.properties.all((name, _) => recipe.shows(name)) { return false }

  has_slot = recipe.slot_count() > 0
  for child in part.children {
    if child is :part(inner) and not (has_slot and arrives_whole(inner, plan)) { return false }
  }

  true
}

// Whether the original's children would reach the app, at the marker.
fn places_children(part: Alternative, plan: Plan) -> Bool {
  claim every app: App {
    if covers_alternative(app, plan, part) {
      result == alternative_rules.places_children(app, part)
    }
  }

  recipe = plan.recipes.get(part.component) else return false
  part.children.any(child => child is not :part(inner) or places_children(inner, plan))
    and recipe.slot_count() > 0
}
