// The stored data, and the rules that every change to it follows.
import server/saved_state { Tx }
import server/store
import ./access { Role }
import ./catalog { Catalog }
import ./component { Component, Name }
import ./coverage { find_shortfall }
import ./need { Need, NeedKey, possible_needs }
import ./refusal { Refusal }
import ./release { RecordedRelease, Release, ReleaseKey, Standing }
import ./screen { Screen }

// That's almost 20 years of weekly releases on both platforms.
const max_releases = 2_000
const max_components = 500
const max_screens = 2_000

pub data ScreenIndexes { component: store.Index<Text>, need: store.Index<NeedKey> }

pub ScreenIndexes is store.Indexes<Text, Screen> {
  fn add_keys(edit self, _name: Text, screen: Screen) {
    for name in screen.components() { @component.add(name) }
    for need in screen.distinct_needs() { @need.add(need.key()) }
  }
}

pub type State {
  pub releases: store.Table<ReleaseKey, Standing> = store.Table(),
  pub catalog: Frozen<Catalog> = Frozen.of(Catalog.empty()),
  pub screens: store.Table<Text, Screen, store.InMemory, ScreenIndexes> = store.Table(),
}

pub State is store.Tables

pub const database = saved_state.Database<State>.new()

pub fn State.put_component(edit self, name: Name, component: Component) {
  if @screen_using(name) is some(user) {
    @catalog.components[name].check_extended_by(component, "screen {user}")
  }

  @catalog = Frozen.of(@catalog.including(name, component))
  @check_essentials(@all_needs(), @supported_releases())
}

pub fn State.remove_component(edit self, name: Name) {
  if @screen_using(name) is some(user) {
    fail Refusal { reason: :in_use, message: "screen {user} uses {name}" }
  }

  @catalog = Frozen.of(@catalog.without(name))
}

fn State.screen_using(self, component: Name) -> Text? {
  @screens.all_with_key(it => it.component, component).limit(1).keys().first()
}

pub fn State.put_screen(edit self, name: Name, screen: Screen) {
  screen.check(@catalog)
  @screens.put(name, screen)
  @check_essentials(screen.distinct_needs(), @supported_releases())
}

pub fn State.put_release(edit self, release: Release, standing: Standing) {
  @releases.put(release.key(), standing)
  if standing.supported { @check_essentials(@all_needs(), [release]) }
}

// Fails if one of these releases doesn't meet one of these needs, which stored screens have.
fn State.check_essentials(self, needs: [Need], releases: [Release]) {
  shortfall = find_shortfall(needs, @catalog, releases) else return
  (name, screen) = @screens.all_with_key(it => it.need, shortfall.need.key()).limit(1).to_list()[0]
  part = screen.needs().first_where(it => it.need == shortfall.need)?.part
    else panic("a screen is indexed by a need that it doesn't have")

  fail Refusal {
    reason: :essential_lost,
    message: "on screen {name}, {shortfall.release} would lose {shortfall.need.describe(part)}",
  }
}

// What all of the stored screens need between them.
fn State.all_needs(self) -> List<Need> {
  var needs = List<Need>()
  for name, component in @catalog.components {
    for need in possible_needs(name, component) {
      if @screens.count_by(it => it.need, need.key()) > 0 { needs.push(need) }
    }
  }

  needs
}

pub fn State.all_releases(self) -> List<RecordedRelease> {
  rows = @releases.all().to_list()
  rows.map(((key, standing)) => RecordedRelease(Release.from_key(key), standing))
}

fn State.supported_releases(self) -> List<Release> {
  @all_releases().filter(it => it.supported).map(it => it.release())
}

// An essential part can be lost by a change to a screen, to a release or to a component.
fn State.keeps_essentials_since(self, before: State) -> Bool {
  screens_are_safe = @screens.all_changes(before.screens, (_, _, changed) => {
    changed is not some(screen) or @meets(screen.distinct_needs(), @supported_releases())
  })

  releases_are_safe = @releases.all_changes(before.releases, (key, _, standing) => {
    standing?.supported != true or @meets(@all_needs(), [Release.from_key(key)])
  })

  screens_are_safe
    and releases_are_safe
    and (@catalog == before.catalog or @meets(@all_needs(), @supported_releases()))
}

fn State.meets(self, needs: [Need], releases: [Release]) -> Bool {
  find_shortfall(needs, @catalog, releases) is none
}

pub State is saved_state.Stored {
  fn rules(before: State, after: State, edit tx: Tx) {
    // A new table won't compile until it's listed here.
    State { releases, catalog, screens } = after

    is_safe = after.keeps_essentials_since(before)
    tx.guard_rule("no supported release loses an essential part", is_safe)

    by_manager = releases.all_changes(before.releases, (_, _, _) => tx.role == Role.manager.number)
    tx.guard_rule("only release managers change releases", by_manager)

    by_engineer = tx.role == Role.engineer.number or catalog == before.catalog
    tx.guard_rule("only engineers change components", by_engineer)

    by_designer = screens.all_changes(before.screens, (_, _, _) => tx.role == Role.designer.number)
    tx.guard_rule("only designers change screens", by_designer)

    tx.guard_rule(
      "screens are within their quota",
      screens.size() <= max_screens,
      message: "there are too many screens",
    )

    tx.guard_rule(
      "components are within their quota",
      catalog.components.size <= max_components,
      message: "there are too many components",
    )

    tx.guard_rule(
      "releases are within their quota",
      releases.size() <= max_releases,
      message: "there are too many releases",
    )
  }
}
