// The changes that can be refused. Each checks first and edits last, so a refusal leaves the state
// as it was.
part of state

pub fn State.put_component(edit self, name: Name, component: Component) {
  claim if (old self).is_valid() { @is_valid() }
  claim (old self).stays_protected_by(@catalog)
  claim (old self).keeps_used_shapes_in(@catalog)
  claim (old self).spreads_no_unlisted_property_in(@catalog)
  claim if fails { identical(self, old self) }
  claim if succeeds { identical(@catalog.components.get(name), some(component)) }

  // If no screen would be lost, it can only be refused for its size, for a fault in its fallbacks,
  // or for being in use.
  claim if (old self).is_valid()
      and (old @catalog).including(name, component) returns next
      and (old self).can_send_all_screens_to_supported(next) {
    succeeds or fails Refusal { reason: :in_use, .. }
  }

  proof survival.essentials_are_indexed()
  compatibility.check(@catalog, name, component, @screen_using(name))
  catalog = @catalog.including(name, component)
  loss = essential_loss.on_stored_screens(self, catalog, @supported_releases())
  if loss is some(refused) { fail refused }

  prove every key: Text {
    if @is_valid() and @screens.row(key) is some(screen) { fits(screen.root, catalog) }
  } by {
    if @screens.row(key) is some(screen) { fit.still_fits(screen.root, @catalog, catalog) }
  }

  @catalog = Frozen.of(catalog)
}

pub fn State.remove_component(edit self, name: Name) {
  claim if (old self).is_valid() { @is_valid() }
  claim (old self).stays_protected_by(@catalog)
  claim (old self).keeps_used_shapes_in(@catalog)
  claim (old self).spreads_no_unlisted_property_in(@catalog)
  claim if fails { identical(self, old self) }
  claim if succeeds { not @catalog.components.has(name) }
  claim essential_loss.on_stored_screens never called

  if @screen_using(name) is some(user) {
    fail Refusal { reason: :in_use, message: "screen {user} uses {name}" }
  }

  proof survival.essentials_are_indexed()
  catalog = @catalog.without(name)
  prove every key: Text {
    if @is_valid() and @screens.row(key) is some(screen) {
      fits(screen.root, catalog) and @can_send_to_supported(screen, catalog)
    }
  } by {
    if @screens.row(key) is some(screen) {
      fit.still_fits(screen.root, @catalog, catalog)
      removal.changes_no_screen(screen, @catalog, catalog)
    }
  }

  @catalog = Frozen.of(catalog)
}

pub fn State.put_screen(edit self, name: Name, screen: Screen) {
  claim if (old self).is_valid() { @is_valid() }
  claim if fails { identical(self, old self) }
  claim if screen.check(old @catalog) succeeds {
    succeeds == (old self).can_send_to_supported(screen, old @catalog)
  }

  claim if succeeds { identical(@screens.row(name), some(screen)) }
  claim every id: Name {
    if succeeds { part_ids(screen.root).count_of(id) <= 1 }
  }

  screen.check(@catalog)
  if essential_loss.on_screen(self, name, screen) is some(refused) { fail refused }
  @screens.put(name, screen)
}

pub fn State.put_release(edit self, release: Release, standing: Standing) {
  claim if (old self).is_valid() { @is_valid() }
  claim if fails { identical(self, old self) }
  claim if (old self).is_valid() {
    succeeds
      == (not standing.supported
        or (old self).can_send_all_screens_to(App { catalog: old @catalog, release }))
  }

  claim if succeeds { @supports(release) == standing.supported }

  if standing.supported
      and essential_loss.on_stored_screens(self, @catalog, [release]) is some(refused) {
    fail refused
  }

  @releases.put(release.key(), standing)
}
