// The stored data, and how it's looked up. Its parts have the changes to it, the guards that each
// change has to pass, and the invariants that each is proved to keep.
part state/changes, state/guards, state/invariants

import server/saved_state { Tx }
import server/store
import ./access { Role }
import ./catalog { Catalog }
import ./compatibility
import ./component { Component, Name }
import ./essential_loss
import ./essentials { can_be_sent, has_component, is_vital }
import ./filling { places_children_once }
import ./fit { fits, has_same_shape }
import ./known { App }
import ./order { part_ids }
import ./refusal { Refusal }
import ./release { RecordedRelease, Release, ReleaseKey, Standing }
import ./removal
import ./screen { Part, Screen }
import ./screen_indexes { ScreenIndexes }
import ./survival { is_essential_in }

pub type State {
  pub releases: store.Table<ReleaseKey, Standing> = store.Table(),
  pub catalog: Frozen<Catalog> = Frozen.of(Catalog.empty()),
  pub screens: store.Table<Text, Screen, store.InMemory, ScreenIndexes> = store.Table(),
}

pub State is store.Tables

pub const database = saved_state.Database<State>.new()

pub spec fn State.supports(self, release: Release) -> Bool {
  @releases.row(release.key()) is some(standing) and standing.supported
}

fn State.screen_using(self, component: Name) -> Text? {
  claim every name: Text {
    if result is none and @screens.row(name) is some(screen) {
      not has_component(screen.root, component)
    }
  }

  @screens.all_with_key(it => it.component, component).limit(1).keys().first()
}

pub fn State.all_releases(self) -> List<RecordedRelease> {
  rows = @releases.all().to_list()
  rows.map(((key, standing)) => RecordedRelease(Release.from_key(key), standing))
}

pub spec fn State.is_recorded(self, release: Release) -> Bool {
  @releases.row(release.key()) is not none
}

pub fn State.supported_releases(self) -> List<Release> {
  claim every release: Release { result.has(release) == @supports(release) }

  @all_releases().filter(it => it.supported).map(it => it.release())
}
