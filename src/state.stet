// The stored data, and the rules that every change to it follows.
import server/saved_state { Tx }
import server/store
import ./access { Role }
import ./catalog { Catalog }
import ./compatibility
import ./component { Component, Name }
import ./essential_loss
import ./essentials { can_be_sent, has_component, is_vital }
import ./filling { places_children_once }
import ./fit { fits, has_same_shape }
import ./known { App }
import ./order { part_ids }
import ./refusal { Refusal }
import ./release { RecordedRelease, Release, ReleaseKey, Standing }
import ./removal
import ./screen { Part, Screen }
import ./screen_indexes { ScreenIndexes }
import ./survival { is_essential_in }

// That's almost 20 years of weekly releases on both platforms.
const max_releases = 2_000
const max_components = 500
const max_screens = 2_000

// What a change to a component or a release may spend. Saving one reads each screen that has
// alternatives, which takes over a second when the store is full of the largest ones. Deleting a
// component reads none, but still rewrites the whole catalog.
pub const recheck_cpu = 10s

pub type State {
  pub releases: store.Table<ReleaseKey, Standing> = store.Table(),
  pub catalog: Frozen<Catalog> = Frozen.of(Catalog.empty()),
  pub screens: store.Table<Text, Screen, store.InMemory, ScreenIndexes> = store.Table(),
}

pub State is store.Tables

pub const database = saved_state.Database<State>.new()

// No fallback repeats the children. Each stored screen fits its components, and can be sent to
// every supported release.
pub spec fn State.is_valid(self) -> Bool {
  places_children_once(@catalog) and every name: Text {
    if @screens.row(name) is some(screen) {
      fits(screen.root, @catalog) and @can_send_to_supported(screen, @catalog)
    }
  }
}

pub spec fn State.can_send_to_supported(self, screen: Screen, catalog: Catalog) -> Bool {
  every release: Release {
    if @supports(release) { can_be_sent(App { catalog, release }, screen) }
  }
}

pub spec fn State.supports(self, release: Release) -> Bool {
  @releases.row(release.key()) is some(standing) and standing.supported
}

pub spec fn State.can_send_all_screens_to(self, app: App) -> Bool {
  every name: Text {
    if @screens.row(name) is some(screen) { can_be_sent(app, screen) }
  }
}

spec fn State.can_send_all_screens_to_supported(self, catalog: Catalog) -> Bool {
  every release: Release {
    if @supports(release) { @can_send_all_screens_to(App { catalog, release }) }
  }
}

// Whether each value that a stored essential part has to keep would be as vital with this catalog.
// Otherwise a change could stay valid by lowering the bar that it's judged by.
spec fn State.stays_protected_by(self, catalog: Catalog) -> Bool {
  every name: Text, part: Part, property: Name {
    if @screens.row(name) is some(screen)
        and is_essential_in(screen.root, part)
        and is_vital(part, property, @catalog) {
      is_vital(part, property, catalog)
    }
  }
}

// Whether a stored screen or a fallback uses the component.
spec fn State.is_using(self, component: Name) -> Bool {
  (any name: Text {
    @screens.row(name) is some(screen) and has_component(screen.root, component)
  }) or any user: Name { @catalog.falls_back_on(user, component) }
}

// Whether each component that's used is in this catalog too, with the same shape.
spec fn State.keeps_used_shapes_in(self, catalog: Catalog) -> Bool {
  every name, was in @catalog.components {
    if @is_using(name) {
      catalog.components.get(name) is some(now) and has_same_shape(was, now)
    }
  }
}

// Whether, with this catalog, a registered component's property that lists no releases is known
// only to those that knew it already.
spec fn State.spreads_no_unlisted_property_in(self, catalog: Catalog) -> Bool {
  every release: Release, owner: Name, name: Name {
    if @catalog.components.has(owner)
        and catalog.components.get(owner) is some(now)
        and now.properties.get(name) is some(property)
        and property.releases is none {
      App { catalog: @catalog, release }.knows_property(owner, name)
    }
  }
}

pub proof fn new_state_is_valid() { claim State {}.is_valid() }

// Each of these changes checks first and edits last, so a refusal leaves the state as it was.

pub fn State.put_component(edit self, name: Name, component: Component) {
  claim if (old self).is_valid() { @is_valid() }
  claim (old self).stays_protected_by(@catalog)
  claim (old self).keeps_used_shapes_in(@catalog)
  claim (old self).spreads_no_unlisted_property_in(@catalog)
  claim if fails { identical(self, old self) }
  claim if succeeds { identical(@catalog.components.get(name), some(component)) }

  // If no screen would be lost, it can only be refused for its size, for a fault in its fallbacks,
  // or for being in use.
  claim if (old self).is_valid()
      and (old @catalog).including(name, component) returns next
      and (old self).can_send_all_screens_to_supported(next) {
    succeeds or fails Refusal { reason: :in_use, .. }
  }

  proof survival.essentials_are_indexed()
  compatibility.check(@catalog, name, component, @screen_using(name))
  catalog = @catalog.including(name, component)
  loss = essential_loss.on_stored_screens(self, catalog, @supported_releases())
  if loss is some(refused) { fail refused }

  prove every key: Text {
    if @is_valid() and @screens.row(key) is some(screen) { fits(screen.root, catalog) }
  } by {
    if @screens.row(key) is some(screen) { fit.still_fits(screen.root, @catalog, catalog) }
  }

  @catalog = Frozen.of(catalog)
}

pub fn State.remove_component(edit self, name: Name) {
  claim if (old self).is_valid() { @is_valid() }
  claim (old self).stays_protected_by(@catalog)
  claim (old self).keeps_used_shapes_in(@catalog)
  claim (old self).spreads_no_unlisted_property_in(@catalog)
  claim if fails { identical(self, old self) }
  claim if succeeds { not @catalog.components.has(name) }
  claim essential_loss.on_stored_screens never called

  if @screen_using(name) is some(user) {
    fail Refusal { reason: :in_use, message: "screen {user} uses {name}" }
  }

  proof survival.essentials_are_indexed()
  catalog = @catalog.without(name)
  prove every key: Text {
    if @is_valid() and @screens.row(key) is some(screen) {
      fits(screen.root, catalog) and @can_send_to_supported(screen, catalog)
    }
  } by {
    if @screens.row(key) is some(screen) {
      fit.still_fits(screen.root, @catalog, catalog)
      removal.changes_no_screen(screen, @catalog, catalog)
    }
  }

  @catalog = Frozen.of(catalog)
}

fn State.screen_using(self, component: Name) -> Text? {
  claim every name: Text {
    if result is none and @screens.row(name) is some(screen) {
      not has_component(screen.root, component)
    }
  }

  @screens.all_with_key(it => it.component, component).limit(1).keys().first()
}

pub fn State.put_screen(edit self, name: Name, screen: Screen) {
  claim if (old self).is_valid() { @is_valid() }
  claim if fails { identical(self, old self) }
  claim if screen.check(old @catalog) succeeds {
    succeeds == (old self).can_send_to_supported(screen, old @catalog)
  }

  claim if succeeds { identical(@screens.row(name), some(screen)) }
  claim every id: Name {
    if succeeds { part_ids(screen.root).count_of(id) <= 1 }
  }

  screen.check(@catalog)
  if essential_loss.on_screen(self, name, screen) is some(refused) { fail refused }
  @screens.put(name, screen)
}

pub fn State.put_release(edit self, release: Release, standing: Standing) {
  claim if (old self).is_valid() { @is_valid() }
  claim if fails { identical(self, old self) }
  claim if (old self).is_valid() {
    succeeds
      == (not standing.supported
        or (old self).can_send_all_screens_to(App { catalog: old @catalog, release }))
  }

  claim if succeeds { @supports(release) == standing.supported }

  if standing.supported
      and essential_loss.on_stored_screens(self, @catalog, [release]) is some(refused) {
    fail refused
  }

  @releases.put(release.key(), standing)
}

pub fn State.all_releases(self) -> List<RecordedRelease> {
  rows = @releases.all().to_list()
  rows.map(((key, standing)) => RecordedRelease(Release.from_key(key), standing))
}

pub spec fn State.is_recorded(self, release: Release) -> Bool {
  @releases.row(release.key()) is not none
}

pub fn State.supported_releases(self) -> List<Release> {
  claim every release: Release { result.has(release) == @supports(release) }

  @all_releases().filter(it => it.supported).map(it => it.release())
}

// An essential part can be lost by a change to a screen, to a release or to a component.
fn State.keeps_essentials_since(self, before: State) -> Bool {
  screens_are_safe = @screens.all_changes(before.screens, (name, _, changed) => {
    changed is not some(screen) or essential_loss.on_screen(self, name, screen) is none
  })

  releases_are_safe = @releases.all_changes(before.releases, (key, _, standing) => {
    standing?.supported != true
      or essential_loss.on_stored_screens(self, @catalog, [Release.from_key(key)]) is none
  })

  catalog_is_safe = @catalog == before.catalog
    or @only_adds_or_removes_unused(before.catalog)
    or essential_loss.on_stored_screens(self, @catalog, @supported_releases()) is none
  screens_are_safe and releases_are_safe and catalog_is_safe
}

// Whether each of the earlier components is unchanged, or else is gone and on no screen. Then the
// screens are drawn as they were, since a catalog has all that its fallbacks use.
fn State.only_adds_or_removes_unused(self, earlier: Catalog) -> Bool {
  earlier.components.all((name, was) => match @catalog.components.get(name) {
    some(now) => now == was
    none => @screen_using(name) is none
  })
}

pub State is saved_state.Stored {
  fn rules(before: State, after: State, edit tx: Tx) {
    // A new table won't compile until it's listed here.
    State { releases, catalog, screens } = after

    is_safe = after.keeps_essentials_since(before)
    tx.guard_rule("no supported release loses an essential part", is_safe)

    by_manager = releases.all_changes(before.releases, (_, _, _) => tx.role == Role.manager.number)
    tx.guard_rule("only release managers change releases", by_manager)

    by_engineer = tx.role == Role.engineer.number or catalog == before.catalog
    tx.guard_rule("only engineers change components", by_engineer)

    by_designer = screens.all_changes(before.screens, (_, _, _) => tx.role == Role.designer.number)
    tx.guard_rule("only designers change screens", by_designer)

    tx.guard_rule(
      "screens are within their quota",
      screens.size() <= max_screens,
      message: "there are too many screens",
    )

    tx.guard_rule(
      "components are within their quota",
      catalog.components.size <= max_components,
      message: "there are too many components",
    )

    tx.guard_rule(
      "releases are within their quota",
      releases.size() <= max_releases,
      message: "there are too many releases",
    )

    // These are proved for every route. Only the tests that break a rule on purpose skip them.
    if not tx.skips_proof {
      proved require if before.is_valid() { after.is_valid() }
      proved require before.stays_protected_by(catalog)
      proved require before.keeps_used_shapes_in(catalog)
      proved require before.spreads_no_unlisted_property_in(catalog)
    }
  }
}
