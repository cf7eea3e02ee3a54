// What every change to the stored data is proved to keep. Only claims use this.
part of state

// No fallback repeats the children. Each stored screen fits its components, and can be sent to
// every supported release.
pub spec fn State.is_valid(self) -> Bool {
  places_children_once(@catalog) and every name: Text {
    if @screens.row(name) is some(screen) {
      fits(screen.root, @catalog) and @can_send_to_supported(screen, @catalog)
    }
  }
}

pub spec fn State.can_send_to_supported(self, screen: Screen, catalog: Catalog) -> Bool {
  every release: Release {
    if @supports(release) { can_be_sent(App { catalog, release }, screen) }
  }
}

pub spec fn State.can_send_all_screens_to(self, app: App) -> Bool {
  every name: Text {
    if @screens.row(name) is some(screen) { can_be_sent(app, screen) }
  }
}

spec fn State.can_send_all_screens_to_supported(self, catalog: Catalog) -> Bool {
  every release: Release {
    if @supports(release) { @can_send_all_screens_to(App { catalog, release }) }
  }
}

// Whether each value that a stored essential part has to keep would be as vital with this catalog.
// Otherwise a change could stay valid by lowering the bar that it's judged by.
spec fn State.stays_protected_by(self, catalog: Catalog) -> Bool {
  every name: Text, part: Part, property: Name {
    if @screens.row(name) is some(screen)
        and is_essential_in(screen.root, part)
        and is_vital(part, property, @catalog) {
      is_vital(part, property, catalog)
    }
  }
}

// Whether a stored screen or a fallback uses the component.
spec fn State.is_using(self, component: Name) -> Bool {
  (any name: Text {
    @screens.row(name) is some(screen) and has_component(screen.root, component)
  }) or any user: Name { @catalog.falls_back_on(user, component) }
}

// Whether each component that's used is in this catalog too, with the same shape.
spec fn State.keeps_used_shapes_in(self, catalog: Catalog) -> Bool {
  every name, was in @catalog.components {
    if @is_using(name) {
      catalog.components.get(name) is some(now) and has_same_shape(was, now)
    }
  }
}

// Whether, with this catalog, a registered component's property that lists no releases is known
// only to those that knew it already.
spec fn State.spreads_no_unlisted_property_in(self, catalog: Catalog) -> Bool {
  every release: Release, owner: Name, name: Name {
    if @catalog.components.has(owner)
        and catalog.components.get(owner) is some(now)
        and now.properties.get(name) is some(property)
        and property.releases is none {
      App { catalog: @catalog, release }.knows_property(owner, name)
    }
  }
}

pub proof fn new_state_is_valid() { claim State {}.is_valid() }
