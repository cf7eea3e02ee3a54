// The stored data, and the rules that every change to it follows.
import server/saved_state { Tx }
import server/store
import ./access { Role }
import ./release { ReleaseKey, Standing }

// That's almost 20 years of weekly releases on both platforms.
const max_releases = 2_000

pub type State { pub releases: store.Table<ReleaseKey, Standing> = store.Table() }
pub State is store.Tables

pub const database = saved_state.Database<State>.new()

pub State is saved_state.Stored {
  fn rules(before: State, after: State, edit tx: Tx) {
    State { releases } = after  // A new table won't compile until it's listed here.

    by_manager = releases.all_changes(before.releases, (_, _, _) => tx.role == Role.manager.number)
    tx.guard_rule("only release managers change releases", by_manager)

    tx.guard_rule(
      "releases are within their quota",
      releases.size() <= max_releases,
      message: "there are too many releases",
    )
  }
}
