// The stored data, and the rules that every change to it follows.
import server/saved_state { Tx }
import server/store
import ./access { Role }
import ./catalog { Catalog }
import ./component { Component, Name }
import ./refusal { Refusal }
import ./release { ReleaseKey, Standing }
import ./screen { Screen }

// That's almost 20 years of weekly releases on both platforms.
const max_releases = 2_000
const max_components = 500
const max_screens = 2_000

pub data ScreenIndexes { component: store.Index<Text> }

pub ScreenIndexes is store.Indexes<Text, Screen> {
  fn add_keys(edit self, _name: Text, screen: Screen) {
    for name in screen.components() { @component.add(name) }
  }
}

pub type State {
  pub releases: store.Table<ReleaseKey, Standing> = store.Table(),
  pub catalog: Frozen<Catalog> = Frozen.of(Catalog.empty()),
  pub screens: store.Table<Text, Screen, store.InMemory, ScreenIndexes> = store.Table(),
}

pub State is store.Tables

pub const database = saved_state.Database<State>.new()

pub fn State.put_component(edit self, name: Name, component: Component) {
  if @screen_using(name) is some(user) {
    @catalog.components[name].check_extended_by(component, "screen {user}")
  }

  @catalog = Frozen.of(@catalog.including(name, component))
}

pub fn State.remove_component(edit self, name: Name) {
  if @screen_using(name) is some(user) {
    fail Refusal { reason: :in_use, message: "screen {user} uses {name}" }
  }

  @catalog = Frozen.of(@catalog.without(name))
}

fn State.screen_using(self, component: Name) -> Text? {
  @screens.all_with_key(it => it.component, component).limit(1).keys().first()
}

pub fn State.put_screen(edit self, name: Name, screen: Screen) {
  screen.check(@catalog)
  @screens.put(name, screen)
}

pub State is saved_state.Stored {
  fn rules(before: State, after: State, edit tx: Tx) {
    // A new table won't compile until it's listed here.
    State { releases, catalog, screens } = after

    by_manager = releases.all_changes(before.releases, (_, _, _) => tx.role == Role.manager.number)
    tx.guard_rule("only release managers change releases", by_manager)

    by_engineer = tx.role == Role.engineer.number or catalog == before.catalog
    tx.guard_rule("only engineers change components", by_engineer)

    by_designer = screens.all_changes(before.screens, (_, _, _) => tx.role == Role.designer.number)
    tx.guard_rule("only designers change screens", by_designer)

    tx.guard_rule(
      "screens are within their quota",
      screens.size() <= max_screens,
      message: "there are too many screens",
    )

    tx.guard_rule(
      "components are within their quota",
      catalog.components.size <= max_components,
      message: "there are too many components",
    )

    tx.guard_rule(
      "releases are within their quota",
      releases.size() <= max_releases,
      message: "there are too many releases",
    )
  }
}
