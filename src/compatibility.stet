// The rules for replacing a registered component. Installed apps were built for it as it was, and
// screens and fallbacks may use it.
import ./catalog { Catalog }
import ./component { Component, Name }
import ./fit { has_same_shape, is_extended_by, keeps_releases_listed }
import ./refusal { Refusal }

// Fails unless `next` may take the place of any component that has its name. `screen` is a stored
// screen that uses that component, if any does.
pub fn check(catalog: Catalog, name: Name, next: Component, screen: Text?) {
  claim succeeds or fails Refusal { reason: :in_use, .. }
  claim if succeeds and catalog.components.get(name) is some(was) {
    keeps_releases_listed(was, next)
  }

  spec is_used = screen is not none or any it: Name { catalog.falls_back_on(it, name) }
  claim if succeeds and is_used and catalog.components.get(name) is some(was) {
    is_extended_by(was, next) and has_same_shape(was, next)
  }

  was = catalog.components.get(name) else return
  user =
    screen.map(it => "screen {it}") else catalog.user_of(name).map(it => "the fallback of {it}")
  if user is some(who) and breaking_change(was, next, name) is some(change) {
    fail Refusal { reason: :in_use, message: "{who} uses this component, so {change}" }
  }

  check_releases_listed(was, next, name)
}

// What a component that's used can't do. It has to suit every use of it, and every app that was
// built for it.
fn breaking_change(was: Component, next: Component, own_name: Name) -> Text? {
  claim if result is none { is_extended_by(was, next) and has_same_shape(was, next) }

  if was.takes_children and not next.takes_children { return "it has to take children" }
  if next.takes_children and not was.takes_children {
    return "{own_name} can't start taking children"
  }

  for name, earlier in was.properties {
    now = next.properties.get(name) else return "{name} can't be removed"
    if now.kind != earlier.kind { return "{name} can't change its type" }
    if now.required and not earlier.required { return "{name} can't become required" }
    if earlier.required and not now.required { return "{own_name}'s {name} can't become optional" }
  }

  // `check_releases_listed` would refuse these too, but its message names no user. They're also
  // where a new required property is caught, since one can't list releases.
  for name, now in next.properties {
    if not was.properties.has(name) and now.releases is none {
      return "the new {name} has to be optional, and list its releases"
    }
  }

  none
}

// What no component can do, used or not. It can't leave out a property's releases, unless it had
// the property without them already. Otherwise installed apps would be taken to know it.
fn check_releases_listed(was: Component, next: Component, own_name: Name) {
  claim succeeds == keeps_releases_listed(was, next)

  for name, now in next.properties {
    was_unlisted = was.properties.get(name) is some(earlier) and earlier.releases is none
    if now.releases is none and not was_unlisted {
      message =
        "{own_name} is already registered, so {name} has to be optional, and list its releases"
      fail Refusal { reason: :in_use, message }
    }
  }
}
