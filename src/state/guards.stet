// The rules that the store holds every change to, whichever route makes it.
part of state

// That's almost 20 years of weekly releases on both platforms.
const max_releases = 2_000
const max_components = 500
const max_screens = 2_000

pub State is saved_state.Stored {
  fn rules(before: State, after: State, edit tx: Tx) {
    // A new table won't compile until it's listed here.
    State { releases, catalog, screens } = after

    is_safe = after.keeps_essentials_since(before)
    tx.guard_rule("no supported release loses an essential part", is_safe)

    by_manager = releases.all_changes(before.releases, (_, _, _) => tx.role == Role.manager.number)
    tx.guard_rule("only release managers change releases", by_manager)

    by_engineer = tx.role == Role.engineer.number or catalog == before.catalog
    tx.guard_rule("only engineers change components", by_engineer)

    by_designer = screens.all_changes(before.screens, (_, _, _) => tx.role == Role.designer.number)
    tx.guard_rule("only designers change screens", by_designer)

    tx.guard_rule(
      "screens are within their quota",
      screens.size() <= max_screens,
      message: "there are too many screens",
    )

    tx.guard_rule(
      "components are within their quota",
      catalog.components.size <= max_components,
      message: "there are too many components",
    )

    tx.guard_rule(
      "releases are within their quota",
      releases.size() <= max_releases,
      message: "there are too many releases",
    )

    // These are proved for every route. Only the tests that break a rule on purpose skip them.
    if not tx.skips_proof {
      proved require if before.is_valid() { after.is_valid() }
      proved require before.stays_protected_by(catalog)
      proved require before.keeps_used_shapes_in(catalog)
      proved require before.spreads_no_unlisted_property_in(catalog)
    }
  }
}

// An essential part can be lost by a change to a screen, to a release or to a component.
fn State.keeps_essentials_since(self, before: State) -> Bool {
  screens_are_safe = @screens.all_changes(before.screens, (name, _, changed) => {
    changed is not some(screen) or essential_loss.on_screen(self, name, screen) is none
  })

  releases_are_safe = @releases.all_changes(before.releases, (key, _, standing) => {
    standing?.supported != true
      or essential_loss.on_stored_screens(self, @catalog, [Release.from_key(key)]) is none
  })

  catalog_is_safe = @catalog == before.catalog
    or @only_adds_or_removes_unused(before.catalog)
    or essential_loss.on_stored_screens(self, @catalog, @supported_releases()) is none
  screens_are_safe and releases_are_safe and catalog_is_safe
}

// Whether each of the earlier components is unchanged, or else is gone and on no screen. Then the
// screens are drawn as they were, since a catalog has all that its fallbacks use.
fn State.only_adds_or_removes_unused(self, earlier: Catalog) -> Bool {
  earlier.components.all((name, was) => match @catalog.components.get(name) {
    some(now) => now == was
    none => @screen_using(name) is none
  })
}
