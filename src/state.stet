// The stored data, and the rules that every change to it follows.
import server/saved_state { Tx }
import server/store
import ./access { Role }
import ./alternative_rules { has_alternatives }
import ./bulk_choice
import ./catalog { Catalog }
import ./compatibility
import ./component { Component, Name }
import ./coverage { Shortfall, Survey, find_shortfall }
import ./essentials { can_be_sent, has_component, is_vital, screen_has_need }
import ./filling { places_children_once }
import ./fit { fits, has_same_shape, is_possible }
import ./known { App, patches }
import ./losses
import ./need { Need, NeedKey, possible_needs }
import ./order { part_ids }
import ./refusal { Refusal }
import ./release { RecordedRelease, Release, ReleaseKey, Standing }
import ./removal
import ./screen { Part, Screen }
import ./survival { is_essential_in }

// That's almost 20 years of weekly releases on both platforms.
const max_releases = 2_000
const max_components = 500
const max_screens = 2_000

// What a change to a component or a release may spend. Saving one reads each screen that has
// alternatives, which takes over a second when the store is full of the largest ones. Deleting a
// component reads none, but still rewrites the whole catalog.
pub const recheck_cpu = 10s

// A screen with alternatives has more than one way to be sent, which its needs can't express. So it
// isn't listed under those, and is read whenever a component or a supported release changes.
pub data ScreenIndexes {
  component: store.Index<Text>,
  need: store.Index<NeedKey>,
  has_alternatives: store.Index<Bool>,
}

pub ScreenIndexes is store.Indexes<Text, Screen> {
  fn add_keys(edit self, _name: Text, screen: Screen) {
    claim every name: Name {
      @component.has(name) == ((old @component).has(name) or has_component(screen.root, name))
    }

    claim every need: Need {
      @need.has(need.key()) == ((old @need).has(need.key()) or is_listed_under(screen, need))
    }

    claim @has_alternatives.has(true)
      == ((old @has_alternatives).has(true) or has_alternatives(screen.root))

    for name in screen.components() { @component.add(name) }

    if screen.root.has_alternatives() {
      @has_alternatives.add(true)
      return
    }

    needs = screen.distinct_needs()
    for at, need in needs {
      invariant every it: Need {
        @need.has(it.key()) == ((old @need).has(it.key()) or any i in 0..at { needs[i] == it })
      }

      @need.add(need.key())
    }
  }
}

spec fn is_listed_under(screen: Screen, need: Need) -> Bool {
  not has_alternatives(screen.root) and screen_has_need(screen, need)
}

pub type State {
  pub releases: store.Table<ReleaseKey, Standing> = store.Table(),
  pub catalog: Frozen<Catalog> = Frozen.of(Catalog.empty()),
  pub screens: store.Table<Text, Screen, store.InMemory, ScreenIndexes> = store.Table(),
}

pub State is store.Tables

pub const database = saved_state.Database<State>.new()

// No fallback repeats the children. Each stored screen fits its components, and can be sent to
// every supported release.
pub spec fn State.is_valid(self) -> Bool {
  places_children_once(@catalog) and every name: Text {
    if @screens.row(name) is some(screen) {
      fits(screen.root, @catalog) and @suits_supported_releases(screen, @catalog)
    }
  }
}

spec fn State.suits_supported_releases(self, screen: Screen, catalog: Catalog) -> Bool {
  every release: Release {
    if @supports(release) { can_be_sent(App { catalog, release }, screen) }
  }
}

pub spec fn State.supports(self, release: Release) -> Bool {
  @releases.row(release.key()) is some(standing) and standing.supported
}

spec fn State.can_send_all(self, app: App) -> Bool {
  every name: Text {
    if @screens.row(name) is some(screen) { can_be_sent(app, screen) }
  }
}

spec fn State.can_use(self, catalog: Catalog) -> Bool {
  every release: Release {
    if @supports(release) { @can_send_all(App { catalog, release }) }
  }
}

// Whether each value that a stored essential part has to keep would be as vital with this catalog.
// Otherwise a change could stay valid by lowering the bar that it's judged by.
spec fn State.stays_protected_by(self, catalog: Catalog) -> Bool {
  every name: Text, part: Part, property: Name {
    if @screens.row(name) is some(screen)
        and is_essential_in(screen.root, part)
        and is_vital(part, property, @catalog) {
      is_vital(part, property, catalog)
    }
  }
}

// Whether a stored screen or a fallback uses the component.
spec fn State.is_using(self, component: Name) -> Bool {
  (any name: Text {
    @screens.row(name) is some(screen) and has_component(screen.root, component)
  }) or any user: Name { @catalog.falls_back_on(user, component) }
}

// Whether each component that's used is in this catalog too, with the same shape.
spec fn State.keeps_used_shapes_in(self, catalog: Catalog) -> Bool {
  every name, was in @catalog.components {
    if @is_using(name) {
      catalog.components.get(name) is some(now) and has_same_shape(was, now)
    }
  }
}

// Whether, with this catalog, a registered component's property that lists no releases is known
// only to those that knew it already.
spec fn State.spreads_no_unlisted_property_in(self, catalog: Catalog) -> Bool {
  every release: Release, owner: Name, name: Name {
    if @catalog.components.has(owner)
        and catalog.components.get(owner) is some(now)
        and now.properties.get(name) is some(property)
        and property.releases is none {
      App { catalog: @catalog, release }.knows_property(owner, name)
    }
  }
}

pub proof fn new_state_is_valid() { claim State {}.is_valid() }

// Each of these changes checks first and edits last, so a refusal leaves the state as it was.

pub fn State.put_component(edit self, name: Name, component: Component) {
  claim if (old self).is_valid() { @is_valid() }
  claim (old self).stays_protected_by(@catalog)
  claim (old self).keeps_used_shapes_in(@catalog)
  claim (old self).spreads_no_unlisted_property_in(@catalog)
  claim if fails { identical(self, old self) }
  claim if succeeds { identical(@catalog.components.get(name), some(component)) }

  // If no screen would be lost, it can only be refused for its size, for a fault in its fallbacks,
  // or for being in use.
  claim if (old self).is_valid()
      and (old @catalog).including(name, component) returns next
      and (old self).can_use(next) {
    succeeds or fails Refusal { reason: :in_use, .. }
  }

  proof survival.essentials_are_indexed()
  compatibility.check(@catalog, name, component, @screen_using(name))
  catalog = @catalog.including(name, component)
  @check_stored_screens(catalog, @supported_releases())
  prove every key: Text {
    if @is_valid() and @screens.row(key) is some(screen) { fits(screen.root, catalog) }
  } by {
    if @screens.row(key) is some(screen) { fit.still_fits(screen.root, @catalog, catalog) }
  }

  @catalog = Frozen.of(catalog)
}

pub fn State.remove_component(edit self, name: Name) {
  claim if (old self).is_valid() { @is_valid() }
  claim (old self).stays_protected_by(@catalog)
  claim (old self).keeps_used_shapes_in(@catalog)
  claim (old self).spreads_no_unlisted_property_in(@catalog)
  claim if fails { identical(self, old self) }
  claim if succeeds { not @catalog.components.has(name) }
  claim State.check_stored_screens never called

  if @screen_using(name) is some(user) {
    fail Refusal { reason: :in_use, message: "screen {user} uses {name}" }
  }

  proof survival.essentials_are_indexed()
  catalog = @catalog.without(name)
  prove every key: Text {
    if @is_valid() and @screens.row(key) is some(screen) {
      fits(screen.root, catalog) and @suits_supported_releases(screen, catalog)
    }
  } by {
    if @screens.row(key) is some(screen) {
      fit.still_fits(screen.root, @catalog, catalog)
      removal.changes_no_screen(screen, @catalog, catalog)
    }
  }

  @catalog = Frozen.of(catalog)
}

fn State.screen_using(self, component: Name) -> Text? {
  claim every name: Text {
    if result is none and @screens.row(name) is some(screen) {
      not has_component(screen.root, component)
    }
  }

  @screens.all_with_key(it => it.component, component).limit(1).keys().first()
}

pub fn State.put_screen(edit self, name: Name, screen: Screen) {
  claim if (old self).is_valid() { @is_valid() }
  claim if fails { identical(self, old self) }
  claim if screen.check(old @catalog) succeeds {
    succeeds == (old self).suits_supported_releases(screen, old @catalog)
  }

  claim if succeeds { identical(@screens.row(name), some(screen)) }
  claim every id: Name {
    if succeeds { part_ids(screen.root).count_of(id) <= 1 }
  }

  screen.check(@catalog)
  if @loss_on(name, screen) is some(refused) { fail refused }
  @screens.put(name, screen)
}

// Returns none if each supported release can be sent the screen.
fn State.loss_on(self, name: Str, screen: Screen) -> Refusal? {
  claim (result is none) == @suits_supported_releases(screen, @catalog)

  releases = @supported_releases()
  if screen.root.has_alternatives() {
    return loss_in_survey(name, screen, Survey(@catalog, screen.components(), releases))
  }

  prove every release: Release {
    essentials.meets_all_needs(App { catalog: @catalog, release }, screen)
      == can_be_sent(App { catalog: @catalog, release }, screen)
  } by {
    essentials.needs_decide(App { catalog: @catalog, release }, screen)
  }

  blame(name, screen, try find_shortfall(screen.distinct_needs(), @catalog, releases))
}

pub fn State.put_release(edit self, release: Release, standing: Standing) {
  claim if (old self).is_valid() { @is_valid() }
  claim if fails { identical(self, old self) }
  claim if (old self).is_valid() {
    succeeds
      == (not standing.supported or (old self).can_send_all(App { catalog: old @catalog, release }))
  }

  claim if succeeds { @supports(release) == standing.supported }

  if standing.supported { @check_stored_screens(@catalog, [release]) }
  @releases.put(release.key(), standing)
}

// Fails if, with this catalog, one of these releases couldn't be sent some stored screen.
fn State.check_stored_screens(self, catalog: Catalog, releases: [Release]) {
  claim if @is_valid() {
    succeeds == every release in releases { @can_send_all(App { catalog, release }) }
  }

  if @loss_by_needs(catalog, releases) is some(refused) { fail refused }
  if @loss_despite_alternatives(catalog, releases) is some(refused) { fail refused }
}

spec fn suits_all(screen: Screen, catalog: Catalog, releases: [Release]) -> Bool {
  every release in releases { can_be_sent(App { catalog, release }, screen) }
}

// Checks the screens that have no alternatives.
fn State.loss_by_needs(self, catalog: Catalog, releases: [Release]) -> Refusal? {
  claim if @is_valid() {
    (result is none) == every name: Text {
      if @screens.row(name) is some(screen) and not has_alternatives(screen.root) {
        suits_all(screen, catalog, releases)
      }
    }
  }

  prove every release: Release, screen: Screen {
    if not has_alternatives(screen.root) {
      essentials.meets_all_needs(App { catalog, release }, screen)
        == can_be_sent(App { catalog, release }, screen)
    }
  } by {
    essentials.needs_decide(App { catalog, release }, screen)
  }

  shortfall = try find_shortfall(@all_needs(), catalog, releases)
  (name, screen) = @screens.all_with_key(it => it.need, shortfall.need.key()).limit(1).to_list()[0]
  blame(name, screen, shortfall)
}

fn blame(name: Str, screen: Screen, shortfall: Shortfall) -> Refusal {
  part = screen.needs().first_where(it => it.need == shortfall.need)?.part
    else panic("a screen is blamed for a need that it doesn't have")

  essential_lost(name, shortfall.release, shortfall.need.describe(part))
}

// Checks the screens that have alternatives, one by one.
fn State.loss_despite_alternatives(self, catalog: Catalog, releases: [Release]) -> Refusal? {
  claim (result is none) == every name: Text {
    if @screens.row(name) is some(screen) and has_alternatives(screen.root) {
      suits_all(screen, catalog, releases)
    }
  }

  names = @screens.all_with_key(it => it.has_alternatives, true).keys()
  if names.is_empty() { return none }

  survey = Survey.of_all(catalog, releases)
  for done, name in names {
    invariant every i in 0..done {
      @screens.row(names[i]) is some(screen) and suits_all(screen, catalog, releases)
    }

    loss = @screens.read(name, screen => loss_in_survey(name, screen, survey))
    if loss is some(some(refused)) { return refused }
  }

  none
}

// Returns none if each release in the survey can be sent the screen.
fn loss_in_survey(name: Str, screen: Screen, survey: Survey) -> Refusal? {
  claim (result is none) == suits_all(screen, survey.catalog, survey.releases())

  if bulk_choice.can_all_be_sent(screen, survey) { return none }
  (release, what) = losses.first_essential(screen, survey)
  essential_lost(name, release, what)
}

fn essential_lost(name: Str, release: Release, what: Str) -> Refusal {
  Refusal { reason: :essential_lost, message: "on screen {name}, {release} would lose {what}" }
}

spec fn State.has_need(self, need: Need) -> Bool {
  any name: Text {
    @screens.row(name) is some(screen) and is_listed_under(screen, need)
  }
}

// What the stored screens with no alternatives need between them.
fn State.all_needs(self) -> List<Need> {
  claim every need in result { @has_need(need) }
  claim every need: Need {
    if @is_valid() and @has_need(need) { result.has(need) }
  }

  prove every need: Need, name: Text {
    if @is_valid() and @screens.row(name) is some(screen) and screen_has_need(screen, need) {
      is_possible(need, @catalog)
    }
  } by {
    if @screens.row(name) is some(screen) { fit.need_is_possible(screen.root, @catalog, need) }
  }

  var needs = List<Need>()
  for name, component in @catalog.components {
    invariant every need: Need {
      if is_possible(need, @catalog) and not _rest.has(need.component) and @has_need(need) {
        needs.has(need)
      }
    }

    needs.append(possible_needs(name, component).filter(need => @is_needed(need)))
  }

  needs
}

fn State.is_needed(self, need: Need) -> Bool {
  claim result == @has_need(need)

  @screens.count_by(it => it.need, need.key()) > 0
}

pub fn State.all_releases(self) -> List<RecordedRelease> {
  rows = @releases.all().to_list()
  rows.map(((key, standing)) => RecordedRelease(Release.from_key(key), standing))
}

pub spec fn State.is_recorded(self, release: Release) -> Bool {
  @releases.row(release.key()) is not none
}

// The highest recorded release below this one that has its platform and its first two numbers. In
// the table's order, that can only be the one just before it.
pub fn State.base_of(self, release: Release) -> Release? {
  claim if result is some(base) { @is_recorded(base) and patches(release, base) }

  key = try @releases.all().before(release.key()).reversed().limit(1).keys().first()
  previous = Release.from_key(key)
  if release.patches(previous) { previous } else { none }
}

fn State.supported_releases(self) -> List<Release> {
  claim every release: Release { result.has(release) == @supports(release) }

  @all_releases().filter(it => it.supported).map(it => it.release())
}

// An essential part can be lost by a change to a screen, to a release or to a component.
fn State.keeps_essentials_since(self, before: State) -> Bool {
  screens_are_safe = @screens.all_changes(before.screens, (name, _, changed) => {
    changed is not some(screen) or @loss_on(name, screen) is none
  })

  releases_are_safe = @releases.all_changes(before.releases, (key, _, standing) => {
    standing?.supported != true or @suits([Release.from_key(key)])
  })

  catalog_is_safe = @catalog == before.catalog
    or @only_adds_or_removes_unused(before.catalog)
    or @suits(@supported_releases())
  screens_are_safe and releases_are_safe and catalog_is_safe
}

// Whether each of the earlier components is unchanged, or else is gone and on no screen. Then the
// screens are drawn as they were, since a catalog has all that its fallbacks use.
fn State.only_adds_or_removes_unused(self, earlier: Catalog) -> Bool {
  earlier.components.all((name, was) => match @catalog.components.get(name) {
    some(now) => now == was
    none => @screen_using(name) is none
  })
}

fn State.suits(self, releases: [Release]) -> Bool {
  @check_stored_screens(@catalog, releases) catch _ { return false }
  true
}

pub State is saved_state.Stored {
  fn rules(before: State, after: State, edit tx: Tx) {
    // A new table won't compile until it's listed here.
    State { releases, catalog, screens } = after

    is_safe = after.keeps_essentials_since(before)
    tx.guard_rule("no supported release loses an essential part", is_safe)

    by_manager = releases.all_changes(before.releases, (_, _, _) => tx.role == Role.manager.number)
    tx.guard_rule("only release managers change releases", by_manager)

    by_engineer = tx.role == Role.engineer.number or catalog == before.catalog
    tx.guard_rule("only engineers change components", by_engineer)

    by_designer = screens.all_changes(before.screens, (_, _, _) => tx.role == Role.designer.number)
    tx.guard_rule("only designers change screens", by_designer)

    tx.guard_rule(
      "screens are within their quota",
      screens.size() <= max_screens,
      message: "there are too many screens",
    )

    tx.guard_rule(
      "components are within their quota",
      catalog.components.size <= max_components,
      message: "there are too many components",
    )

    tx.guard_rule(
      "releases are within their quota",
      releases.size() <= max_releases,
      message: "there are too many releases",
    )

    // These are proved for every route. Only the tests that break a rule on purpose skip them.
    if not tx.skips_proof {
      proved require if before.is_valid() { after.is_valid() }
      proved require before.stays_protected_by(catalog)
      proved require before.keeps_used_shapes_in(catalog)
      proved require before.spreads_no_unlisted_property_in(catalog)
    }
  }
}
