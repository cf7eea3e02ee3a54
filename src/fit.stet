// What it means for a screen to fit the components that it uses. Only claims use this.
import ./alternative { Alternative }
import ./alternative_rules { markers_in, marks_children_once, mentions }
import ./catalog { Catalog }
import ./component { Component, Name, Value }
import ./essentials { has_component, has_need }
import ./need { Need }
import ./screen { Part }

pub spec fn fits(part: Part, catalog: Catalog) -> Bool {
  catalog.components.get(part.component) is some(used)
    and fits_component(part, used)
    and (every it in part.alternatives() {
      markers_in(it.children) <= (if used.takes_children { 1 } else { 0 })
        and alternative_fits(it, catalog)
    })
    and every child in part.children { fits(child, catalog) }
}

pub spec fn fits_component(part: Part, used: Component) -> Bool {
  takes(used, part.properties, part.children.size > 0)
    and every name in part.essential_properties { part.properties.has(name) }
}

pub spec fn alternative_fits(part: Alternative, catalog: Catalog) -> Bool {
  catalog.components.get(part.component) is some(used)
    and takes(used, part.properties, part.children.size > 0)
    and not part.essential
    and part.essential_properties.size == 0
    and part.offer.value.alternatives.size == 0
    and every child in part.children {
      child is not :part(inner) or alternative_fits(inner, catalog)
    }
}

pub spec fn takes(used: Component, values: Map<Name, Value>, has_children: Bool) -> Bool {
  (used.takes_children or not has_children)
    and (every name, value in values {
      used.properties.get(name) is some(property) and property.kind == value.kind()
    })
    and every name, property in used.properties { not property.required or values.has(name) }
}

pub proof fn fitting_marks_once(part: Part, catalog: Catalog) {
  claim if fits(part, catalog) { marks_children_once(part) }
}

// Whether all that could be asked of `was` can be asked of `now`, which requires nothing more.
pub spec fn is_extended_by(was: Component, now: Component) -> Bool {
  (now.takes_children or not was.takes_children)
    and (every name, property in was.properties {
      now.properties.get(name) is some(kept) and kept.kind == property.kind
    })
    and every name, property in now.properties {
      not property.required or (was.properties.get(name) is some(earlier) and earlier.required)
    }
}

// What an installed app was built to count on, and no later release can change.
pub spec fn has_same_shape(was: Component, now: Component) -> Bool {
  now.takes_children == was.takes_children
    and every name: Name { requires(now, name) == requires(was, name) }
}

// Whether each property of `now` lists its releases, or else `was` has it without them.
pub spec fn keeps_releases_listed(was: Component, now: Component) -> Bool {
  every name, property in now.properties {
    property.releases is not none
      or (was.properties.get(name) is some(earlier) and earlier.releases is none)
  }
}

spec fn requires(component: Component, name: Name) -> Bool {
  component.properties.get(name) is some(property) and property.required
}

// Whether each component that the part uses is unchanged or extended.
pub spec fn extends_all_of(part: Part, before: Catalog, after: Catalog) -> Bool {
  every name, was in before.components {
    if has_component(part, name) {
      after.components.get(name) is some(now) and (identical(was, now) or is_extended_by(was, now))
    }
  }
}

pub proof fn still_fits(part: Part, before: Catalog, after: Catalog) {
  claim if fits(part, before) and extends_all_of(part, before, after) { fits(part, after) }

  prove every child in part.children {
    if fits(child, before) and extends_all_of(child, before, after) { fits(child, after) }
  } by {
    still_fits(child, before, after)
  }

  prove every it in part.alternatives() {
    if alternative_fits(it, before) and extends_all_of(part, before, after) {
      alternative_fits(it, after)
    }
  } by {
    alternative_still_fits(it, before, after)
  }
}

spec fn extends_all_in(part: Alternative, before: Catalog, after: Catalog) -> Bool {
  every name, was in before.components {
    if mentions(part, name) {
      after.components.get(name) is some(now) and (identical(was, now) or is_extended_by(was, now))
    }
  }
}

proof fn alternative_still_fits(part: Alternative, before: Catalog, after: Catalog) {
  claim if alternative_fits(part, before) and extends_all_in(part, before, after) {
    alternative_fits(part, after)
  }

  prove every child in part.children {
    if child is :part(inner)
        and alternative_fits(inner, before)
        and extends_all_in(inner, before, after) {
      alternative_fits(inner, after)
    }
  } by {
    if child is :part(inner) { alternative_still_fits(inner, before, after) }
  }
}

// Whether the need is of a component, and of any property, that's registered.
pub spec fn is_possible(need: Need, catalog: Catalog) -> Bool {
  catalog.components.get(need.component) is some(component)
    and (need.aspect is not :property(name) or component.properties.has(name))
}

pub proof fn need_is_possible(part: Part, catalog: Catalog, need: Need) {
  claim if fits(part, catalog) and has_need(part, need) { is_possible(need, catalog) }

  prove every child in part.children {
    if fits(child, catalog) and has_need(child, need) { is_possible(need, catalog) }
  } by {
    need_is_possible(child, catalog, need)
  }
}
