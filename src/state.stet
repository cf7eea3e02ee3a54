// The stored data, and the rules that every change to it follows.
import server/saved_state { Tx }
import server/store
import ./access { Role }
import ./catalog { Catalog }
import ./release { ReleaseKey, Standing }

// That's almost 20 years of weekly releases on both platforms.
const max_releases = 2_000
const max_components = 500

pub type State {
  pub releases: store.Table<ReleaseKey, Standing> = store.Table(),
  pub catalog: Frozen<Catalog> = Frozen.of(Catalog.empty()),
}

pub State is store.Tables

pub const database = saved_state.Database<State>.new()

pub State is saved_state.Stored {
  fn rules(before: State, after: State, edit tx: Tx) {
    State { releases, catalog } = after  // A new table won't compile until it's listed here.

    by_manager = releases.all_changes(before.releases, (_, _, _) => tx.role == Role.manager.number)
    tx.guard_rule("only release managers change releases", by_manager)

    by_engineer = tx.role == Role.engineer.number or catalog == before.catalog
    tx.guard_rule("only engineers change components", by_engineer)

    tx.guard_rule(
      "components are within their quota",
      catalog.components.size <= max_components,
      message: "there are too many components",
    )

    tx.guard_rule(
      "releases are within their quota",
      releases.size() <= max_releases,
      message: "there are too many releases",
    )
  }
}
