// Finds an essential part that some release would lose, and words the refusal.
//
// A screen is checked in one of two ways, and `deciding_needs` says which:
// - Without alternatives, it can be sent just when each of its needs is met. Screens share most of
//   their needs, so the store lists each such screen under those. A change to a component or a
//   release then checks each need once, and reads a screen only to name it in a refusal.
// - With alternatives, it has more than one way to be sent, which needs can't express. The store
//   lists it under `has_alternatives` instead, and every such change has to read it.
import ./alternative_rules { has_alternatives }
import ./bulk_choice
import ./catalog { Catalog }
import ./coverage { Shortfall, Survey, find_shortfall }
import ./essentials { can_be_sent, screen_has_need }
import ./fit { is_possible }
import ./known { App }
import ./losses
import ./need { Need, possible_needs }
import ./refusal { Refusal }
import ./release { Release }
import ./screen { Screen }
import ./screen_indexes { is_listed_under }
import ./state { State }

// What a route that calls `on_stored_screens` may spend. That takes over a second when the store is
// full of the largest screens with alternatives.
pub const recheck_cpu = 10s

// The needs that decide whether the screen can be sent, or none if needs can't decide that.
pub fn deciding_needs(screen: Screen) -> List<Need>? {
  claim (result is none) == has_alternatives(screen.root)
  claim every need: Need {
    if result is some(needs) { needs.has(need) == screen_has_need(screen, need) }
  }

  if screen.root.has_alternatives() { none } else { screen.distinct_needs() }
}

// Checks one screen, which needn't be stored, against the supported releases.
pub fn on_screen(state: State, name: Str, screen: Screen) -> Refusal? {
  claim (result is none) == state.can_send_to_supported(screen, state.catalog)

  releases = state.supported_releases()
  needs = deciding_needs(screen)
    else return in_survey(name, screen, Survey(state.catalog, screen.components(), releases))

  prove every release: Release {
    essentials.meets_all_needs(App { catalog: state.catalog, release }, screen)
      == can_be_sent(App { catalog: state.catalog, release }, screen)
  } by {
    essentials.needs_decide(App { catalog: state.catalog, release }, screen)
  }

  blame(name, screen, try find_shortfall(needs, state.catalog, releases))
}

// Checks every stored screen against these releases, as they'd be with this catalog.
pub fn on_stored_screens(state: State, catalog: Catalog, releases: [Release]) -> Refusal? {
  claim if state.is_valid() {
    (result is none)
      == every release in releases { state.can_send_all_screens_to(App { catalog, release }) }
  }

  on_screens_without_alternatives(state, catalog, releases)
    else on_screens_with_alternatives(state, catalog, releases)
}

spec fn can_send_to_each(screen: Screen, catalog: Catalog, releases: [Release]) -> Bool {
  every release in releases { can_be_sent(App { catalog, release }, screen) }
}

fn on_screens_without_alternatives(
  state: State,
  catalog: Catalog,
  releases: [Release],
) -> Refusal? {
  claim if state.is_valid() {
    (result is none) == every name: Text {
      if state.screens.row(name) is some(screen) and not has_alternatives(screen.root) {
        can_send_to_each(screen, catalog, releases)
      }
    }
  }

  prove every release: Release, screen: Screen {
    if not has_alternatives(screen.root) {
      essentials.meets_all_needs(App { catalog, release }, screen)
        == can_be_sent(App { catalog, release }, screen)
    }
  } by {
    essentials.needs_decide(App { catalog, release }, screen)
  }

  shortfall = try find_shortfall(all_needs(state), catalog, releases)
  (name, screen) =
    state.screens.all_with_key(it => it.need, shortfall.need.key()).limit(1).to_list()[0]
  blame(name, screen, shortfall)
}

fn blame(name: Str, screen: Screen, shortfall: Shortfall) -> Refusal {
  part = screen.needs().first_where(it => it.need == shortfall.need)?.part
    else panic("a screen is blamed for a need that it doesn't have")

  essential_lost(name, shortfall.release, shortfall.need.describe(part))
}

spec fn any_screen_needs(state: State, need: Need) -> Bool {
  any name: Text {
    state.screens.row(name) is some(screen) and is_listed_under(screen, need)
  }
}

// What the stored screens with no alternatives need between them.
fn all_needs(state: State) -> List<Need> {
  claim every need in result { any_screen_needs(state, need) }
  claim every need: Need {
    if state.is_valid() and any_screen_needs(state, need) { result.has(need) }
  }

  prove every need: Need, name: Text {
    if state.is_valid()
        and state.screens.row(name) is some(screen)
        and screen_has_need(screen, need) {
      is_possible(need, state.catalog)
    }
  } by {
    if state.screens.row(name) is some(screen) {
      fit.need_is_possible(screen.root, state.catalog, need)
    }
  }

  var needs = List<Need>()
  for name, component in state.catalog.components {
    invariant every need: Need {
      if is_possible(need, state.catalog)
          and not _rest.has(need.component)
          and any_screen_needs(state, need) {
        needs.has(need)
      }
    }

    needs.append(possible_needs(name, component).filter(need => is_needed(state, need)))
  }

  needs
}

fn is_needed(state: State, need: Need) -> Bool {
  claim result == any_screen_needs(state, need)

  state.screens.count_by(it => it.need, need.key()) > 0
}

fn on_screens_with_alternatives(state: State, catalog: Catalog, releases: [Release]) -> Refusal? {
  claim (result is none) == every name: Text {
    if state.screens.row(name) is some(screen) and has_alternatives(screen.root) {
      can_send_to_each(screen, catalog, releases)
    }
  }

  names = state.screens.all_with_key(it => it.has_alternatives, true).keys()
  if names.is_empty() { return none }

  survey = Survey.of_all(catalog, releases)
  for done, name in names {
    invariant every i in 0..done {
      state.screens.row(names[i]) is some(screen) and can_send_to_each(screen, catalog, releases)
    }

    loss = state.screens.read(name, screen => in_survey(name, screen, survey))
    if loss is some(some(refused)) { return refused }
  }

  none
}

// Returns none if each release in the survey can be sent the screen.
fn in_survey(name: Str, screen: Screen, survey: Survey) -> Refusal? {
  claim (result is none) == can_send_to_each(screen, survey.catalog, survey.releases())

  if bulk_choice.can_all_be_sent(screen, survey) { return none }
  (release, what) = losses.first_essential(screen, survey)
  essential_lost(name, release, what)
}

fn essential_lost(name: Str, release: Release, what: Str) -> Refusal {
  Refusal { reason: :essential_lost, message: "on screen {name}, {release} would lose {what}" }
}
