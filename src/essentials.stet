// What it means for a release to keep a screen's essential parts. Only claims use this.
import ./alternative_rules { has_alternatives, is_enough, is_served, mentions }
import ./catalog { Catalog }
import ./component { Name }
import ./drawing { draws, keeps_children, shows }
import ./known { App }
import ./need { Need }
import ./screen { Part, Screen }

// Whether the release gets the screen's root or an alternative of it, and loses no essential part.
pub spec fn can_be_sent(app: App, screen: Screen) -> Bool {
  is_served(app, screen.root) and keeps_essentials(app, screen.root)
}

// An alternative stands in for one part, so each part inside still has to be kept.
pub spec fn keeps_essentials(app: App, part: Part) -> Bool {
  not is_or_contains_essential(part)
    or (is_served(app, part) and every child in part.children { keeps_essentials(app, child) })
}

pub spec fn keeps_vital_properties(app: App, part: Part) -> Bool {
  draws(app, part.component) and every name: Name {
    if is_vital(part, name, app.catalog) { shows(app, part.component, name) }
  }
}

pub spec fn is_essential(part: Part) -> Bool {
  part.essential or part.essential_properties.size > 0
}

pub spec fn is_or_contains_essential(part: Part) -> Bool {
  is_essential(part) or any child in part.children { is_or_contains_essential(child) }
}

pub spec fn contains_essential(part: Part) -> Bool {
  any child in part.children { is_or_contains_essential(child) }
}

pub spec fn is_vital(part: Part, name: Name, catalog: Catalog) -> Bool {
  part.essential_properties.has(name) or is_required(part.component, name, catalog)
}

pub spec fn is_required(owner: Name, name: Name, catalog: Catalog) -> Bool {
  catalog.components.get(owner) is some(component)
    and component.properties.get(name) is some(property)
    and property.required
}

// The rest says the same in terms of needs, which are what the code checks of stored screens that
// have no alternatives.

pub spec fn meets(app: App, need: Need) -> Bool {
  draws(app, need.component) and match need.aspect {
    :presence => true
    :required_properties => every name: Name {
      if is_required(need.component, name, app.catalog) { shows(app, need.component, name) }
    }
    :children => keeps_children(app, need.component)
    :property(name) => shows(app, need.component, name)
  }
}

pub spec fn screen_has_need(screen: Screen, need: Need) -> Bool {
  has_need(screen.root, need)
    or (need.component == screen.root.component and need.aspect is :presence)
}

pub spec fn has_need(part: Part, need: Need) -> Bool {
  has_own_need(part, need) or any child in part.children { has_need(child, need) }
}

pub spec fn has_own_need(part: Part, need: Need) -> Bool {
  need.component == part.component and match need.aspect {
    :presence => false
    :required_properties => is_essential(part)
    :children => any child in part.children { is_or_contains_essential(child) }
    :property(name) => part.essential_properties.has(name)
  }
}

// Whether the part, one inside it or one in their alternatives is of this component.
pub spec fn has_component(part: Part, name: Name) -> Bool {
  part.component == name
    or (any it in part.alternatives() { mentions(it, name) })
    or any child in part.children { has_component(child, name) }
}

pub spec fn meets_all_needs(app: App, screen: Screen) -> Bool {
  every need: Need {
    if screen_has_need(screen, need) { meets(app, need) }
  }
}

pub proof fn needs_decide(app: App, screen: Screen) {
  claim if not has_alternatives(screen.root) {
    can_be_sent(app, screen) == meets_all_needs(app, screen)
  }

  prove screen_has_need(screen, Need { component: screen.root.component, aspect: :presence })

  if can_be_sent(app, screen) and not has_alternatives(screen.root) {
    prove every need: Need {
      if has_need(screen.root, need) { meets(app, need) }
    } by {
      need_is_necessary(app, screen.root, need)
    }
  } else if meets_all_needs(app, screen) {
    needs_are_enough(app, screen.root)
  }
}

proof fn needs_are_enough(app: App, part: Part) {
  require every need: Need {
    if has_need(part, need) { meets(app, need) }
  }

  claim keeps_essentials(app, part)
  claim if draws(app, part.component) { is_enough(app, part) }

  prove every child in part.children { keeps_essentials(app, child) } by {
    needs_are_enough(app, child)
  }

  prove if any child in part.children { is_or_contains_essential(child) } {
    has_need(part, Need { component: part.component, aspect: :children })
  }

  prove if is_essential(part) {
    has_need(part, Need { component: part.component, aspect: :required_properties })
  }

  prove every name in part.essential_properties {
    meets(app, Need { component: part.component, aspect: :property(name) })
  }
}

proof fn need_is_necessary(app: App, part: Part, need: Need) {
  require not has_alternatives(part)
  claim if has_need(part, need) { is_or_contains_essential(part) }
  claim if has_need(part, need) and keeps_essentials(app, part) { meets(app, need) }

  prove every child in part.children {
    if has_need(child, need) {
      is_or_contains_essential(child) and (not keeps_essentials(app, child) or meets(app, need))
    }
  } by {
    need_is_necessary(app, child, need)
  }
}
