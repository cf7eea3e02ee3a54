// Most of these tests break a rule in `State.rules` on purpose. The routes never do, so nothing
// else would notice if a rule were weakened or removed.
import ./bodies { property_known_from }
import ./component { Component }
import ./release { Support, Version }
import ./samples { sample_catalog }
import ./screen { Part }

// Returns the rule that this edit breaks, if there is one.
fn broken_rule(before: State, role: Role, make_edit: fn(edit State)) -> Text? {
  var after = copy before, tx = saved_state.fake_tx("ann", Moment.epoch(), role.number)
  make_edit(edit after)
  saved_state.run_rules(before, after, edit tx)
  tx.broken_rule.map(broken => "{broken}")
}

fn add_release(edit state: State, major: Int) {
  release = Release { platform: :ios, version: Version { major } }
  state.releases.put(release.key(), Standing { supported: true, customers: 1 })
}

test "only release managers change releases" {
  role = each(Role.all)
  broken = broken_rule(State {}, role, state => add_release(edit state, 1))
  expect broken == if role is :manager { none } else { "only release managers change releases" }
}

test "there are at most 2,000 releases" {
  var full = State {}
  for major in 0..2_000 { add_release(edit full, major) }
  expect broken_rule(full, :manager, state => add_release(edit state, 0)) is none
  expect broken_rule(full, :manager, state => add_release(edit state, 2_000))
    == "there are too many releases"
}

fn add_component(edit state: State, name: Str) {
  state.catalog = Frozen.of(state.catalog.including(name, Component { releases: Support {} }))
}

test "only engineers change components" {
  role = each(Role.all)
  broken = broken_rule(State {}, role, state => add_component(edit state, "Label"))
  expect broken == if role is :engineer { none } else { "only engineers change components" }
}

test "there are at most 500 components" {
  var full = State {}
  for number in 0..500 { add_component(edit full, "c{number}") }
  expect broken_rule(full, :engineer, state => add_component(edit state, "c0")) is none
  expect broken_rule(full, :engineer, state => add_component(edit state, "c500"))
    == "there are too many components"
}

fn add_screen(edit state: State, name: Str) {
  state.screens.put(name, Screen { root: Part { id: "page", component: "Column" } })
}

fn sample_state() -> State { State { catalog: Frozen.of(sample_catalog()) } }

test "only designers change screens" {
  role = each(Role.all)
  broken = broken_rule(sample_state(), role, state => add_screen(edit state, "home"))
  expect broken == if role is :designer { none } else { "only designers change screens" }
}

test "there are at most 2,000 screens" {
  var full = sample_state()
  for number in 0..2_000 { add_screen(edit full, "s{number}") }
  expect broken_rule(full, :designer, state => add_screen(edit state, "s0")) is none
  expect broken_rule(full, :designer, state => add_screen(edit state, "s2000"))
    == "there are too many screens"
}

test "no change to a screen, a release or a component loses an essential part" {
  lost = "no supported release loses an essential part"
  needs_map = Screen { root: Part { id: "map", component: "Map", essential: true } }

  var old_app = sample_state()
  add_release(edit old_app, 2)
  expect broken_rule(old_app, :designer, state => state.screens.put("home", needs_map)) == lost

  var safe = sample_state()
  add_release(edit safe, 3)
  safe.screens.put("home", needs_map)
  expect broken_rule(safe, :manager, state => add_release(edit state, 4)) is none
  expect broken_rule(safe, :manager, state => add_release(edit state, 2)) == lost
  expect broken_rule(safe, :engineer, state => add_component(edit state, "Video")) is none
  expect broken_rule(safe, :engineer, state => add_component(edit state, "Map")) == lost
}

test "nor does one lose a part that relies on its alternatives" {
  lost = "no supported release loses an essential part"
  map = samples.screen_of(
    `{"id":"map","component":"Map","essential":true,"alternatives":[`
      + `{"id":"note","component":"Label","properties":{"text":"Oslo","size":2}}]}`
  )

  var old_app = sample_state()
  add_release(edit old_app, 1)
  expect broken_rule(old_app, :designer, state => state.screens.put("home", map)) == lost

  var safe = sample_state()
  add_release(edit safe, 2)
  expect broken_rule(safe, :designer, state => state.screens.put("home", map)) is none
  safe.screens.put("home", map)
  expect broken_rule(safe, :manager, state => add_release(edit state, 1)) == lost
  expect broken_rule(safe, :engineer, state => add_component(edit state, "Map")) is none

  no_size = samples.component_of(samples.label_with([property_known_from("3", "size", "number")]))
  broken = broken_rule(safe, :engineer, state => {
    state.catalog = Frozen.of(state.catalog.including("Label", no_size))
  })

  expect broken == lost
}

// The screen `trap` couldn't have been saved, so a change that checks the stored screens trips on
// it.
test "no deletion checks the stored screens again, so it's as quick whatever they are" {
  var before = sample_state()
  for major in [2, 3] { add_release(edit before, major) }
  add_screen(edit before, "home")
  alternatives = each("[]", `[{"id":"other","component":"Map"}]`)
  trap = `{"id":"map","component":"Map","alternatives":` + alternatives + "}"
  before.screens.put("trap", samples.screen_of(trap))
  expect broken_rule(before, :manager, state => add_release(edit state, 1)) is not none

  unused: Name = each("Offer", "Teaser")
  release = samples.ios(each(2, 3))
  expect broken_rule(before, :engineer, state => state.remove_component(unused)) is none
  expect broken_rule(before, :manager, state => state.releases.remove(release.key())) is none
  expect broken_rule(before, :designer, state => state.screens.remove("home")) is none
}

test "a component's removal goes unchecked only if no screen has it" {
  (name, is_unchecked) = each(("Offer", true), ("Map", false))
  before = sample_catalog().without("Teaser")
  var after = State { catalog: Frozen.of(before.without(name)) }
  after.screens.put("home", Screen { root: Part { id: "map", component: "Map" } })
  expect after.only_adds_or_removes_unused(before) == is_unchecked
}
