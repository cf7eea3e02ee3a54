// Compares the program with the model on random input. There are four comparisons: of changes, of
// fallbacks at their limits, of the choice among alternatives, and of what a hotfix gets.
import error
import json
import random
import ./app_routes
import ./bulk_choice
import ./component { Component, Name }
import ./coverage { Survey }
import ./fallback { Child, Piece }
import ./losses { ReplacedPart }
import ./model {
  Fetched, Model, alternatives_of, has_id, has_value, label, labeled, nodes_in, parts_in,
  understands,
}
import ./random_changes {
  Change, every_release, random_change, random_fallback, random_screen, versions,
}
import ./refusal { Reason, Refusal }
import ./release { Platform, RecordedRelease, Release, Standing, Support }
import ./rewrite
import ./screen { Part, Screen }
import ./state { State }

// Makes the change, and returns why it was refused.
fn apply(edit state: State, change: Change) -> Reason? {
  {
    match change {
      :put_release(release, supported) =>
        state.put_release(release, Standing { supported, customers: 1 })
      :remove_release(release) => state.releases.remove(release.key())
      :put_screen(name, screen) => state.put_screen(name, screen)
      :remove_screen(name) => state.screens.remove(name)
      :put_component(name, component) => state.put_component(name, component)
      :remove_component(name) => state.remove_component(name)
    }
  } catch Refusal(refused) {
    return refused.reason
  }

  none
}

fn check_screen(state: State, model: Model, screen: Screen) {
  releases =
    every_release().map(it => RecordedRelease(it, Standing { supported: false, customers: 1 }))
  groups = losses.by_group(screen, state.catalog, releases)
  expect groups.sum(group => group.customers) == releases.size
  expect groups.all(group => groups.count(other => other.losses == group.losses) == 1)
  parts = parts_in(labeled(screen.root))

  for group in groups {
    for member in group.releases {
      release = Release { platform: member.platform, version: member.version }
      expected = model.reply(release, screen)
      expect rewrite.for_release(screen, state.catalog, release) == expected
      survey = Survey.of_all(state.catalog, [release])
      expect losses.for_release(screen, survey, release) == group.losses
      expect group.losses.essential.is_empty() == (expected is not none)
      expect bulk_choice.can_all_be_sent(screen, survey) == (expected is not none)
      if parts.all(part => alternatives_of(part).is_empty()) {
        expect (coverage.find_shortfall(screen.distinct_needs(), state.catalog, [release]) is none)
          == (expected is not none)
      }

      nodes = model.labeled_nodes(release, screen)
      kept = parts.filter(part => nodes.any(node => node.id == part.id))
      replaced = parts.flat_map(part => {
        arrived = alternatives_of(part).filter(it => has_id(nodes, it.id))
        arrived.map(it => ReplacedPart { part: part.id, by: it.id })
      })

      expect group.losses.replaced_parts == replaced
      expect group.losses.dropped_parts
        == parts
          .filter(part => not kept.has(part) and not replaced.any(it => it.part == part.id))
          .map(part => part.id)
      expect group.losses.rebuilt_parts
        == kept
          .filter(part => not understands(model.components[part.component].releases, release))
          .map(part => part.id)
      expect group.losses.dropped_properties.map(it => label(it.part, it.property))
        == kept
          .flat_map(part => part.properties.values())
          .filter(value => not has_value(nodes, value))
    }
  }
}

fn fetch_from(state: State, release: Release, name: Name) -> Fetched {
  :tree(app_routes.tree_for(state, release, name) catch error.Error(e) {
    return :refused(e.status)
  })
}

// Registers each component that it can, so that most screens that use them fit.
fn random_catalog(edit rng: random.Rng) -> (State, Model) {
  var state = State {}, model = Model {}
  for _ in 0..40 {
    change = random_change(edit rng, model.components)
    if change is :put_component(_, _) and apply(edit state, change) is none {
      expect model.apply(change) is none
    }
  }

  (state, model)
}

// The outcomes that a comparison had at least five times in these runs, in order.
fn common_outcomes(runs: [List<Text>]) -> List<Text> {
  var counts = Map<Text, Int>()
  for outcomes in runs {
    for outcome in outcomes { counts.increment(outcome) }
  }

  counts.filter((_, count) => count >= 5).keys().sorted()
}

// Each record, read back from the JSON that it's shown as, is accepted and is shown the same.
fn check_records_sent_back(take state: State, model: Model) {
  for name, component in model.components {
    shown = json.encode_deep(component)
    state.put_component(name, json.decode_strict<Component>(shown))
    expect json.encode_deep(state.catalog.components[name]) == shown
  }

  for name, screen in model.screens {
    shown = json.encode_deep(screen)
    state.put_screen(name, json.decode_strict<Screen>(shown))
    expect state.screens.get(name) is some(stored) and json.encode_deep(stored) == shown
  }
}

// Tries 80 changes on both, and returns how each ended, as in "put_screen invalid".
fn compare_changes(seed: u64) -> List<Text> {
  var rng = random.new(seed), state = State {}, model = Model {}, outcomes = List<Text>()
  for step in 1..=80 {
    change = random_change(edit rng, model.components)
    var next_state = copy state, next_model = copy model
    refused = apply(edit next_state, change)
    expect refused == next_model.apply(change)
    outcomes.push("{change.label()} {refused.map(it => it.name) else "saved"}")
    if refused is none { (state, model) = (next_state, next_model) }

    expect state.catalog.components == model.components
    if step % 20 == 0 {
      check_records_sent_back(copy state, model)
      for name, screen in model.screens {
        expect state.screens.get(name) == screen
        check_screen(state, model, screen)
        for release in every_release() {
          expect fetch_from(state, release, name) == model.fetch(release, screen)
        }
      }
    }
  }

  outcomes
}

test "refusals, replies and reports all agree with the model" (seed: u64) {
  set_time_limit(120s)
  _ = compare_changes(seed)
}

// Otherwise the test above could pass without trying a rule.
test "the random changes are saved and refused in every way that they can be" {
  set_time_limit(120s)
  expect common_outcomes(List.filled_by(20, seed => compare_changes(u64(seed)))) == [
    "put_component essential_lost",
    "put_component fallback_loop",
    "put_component in_use",
    "put_component invalid",
    "put_component saved",
    "put_release essential_lost",
    "put_release saved",
    "put_screen essential_lost",
    "put_screen invalid",
    "put_screen saved",
    "remove_component in_use",
    "remove_component saved",
    "remove_release saved",
    "remove_screen saved",
  ]
}

fn box_of(pieces: [Piece]) -> Piece {
  Piece { component: "Box", children: pieces.map(it => Child.piece(it)) }
}

// Puts the piece in this many Boxes, one inside the other.
fn boxed(piece: Piece, count: Int) -> Piece {
  if count == 0 { piece } else { box_of([boxed(piece, count - 1)]) }
}

// The random changes are too small to reach the limits, so this pads their fallbacks with Boxes.
test "any fallback is accepted at the limits, and refused just past them" (seed: u64) {
  set_time_limit(120s)
  var rng = random.new(seed)
  var (state, model) = random_catalog(edit rng)
  container = Component { releases: Support {}, takes_children: true }
  expect apply(edit state, :put_component("Box", container)) is none
  expect model.apply(:put_component("Box", container)) is none

  for number in 0..10 {
    piece = random_fallback(edit rng, model.components, container)
    if not model.fits_fallback(container, piece) { continue }
    most = model.largest(piece)

    // These leave no room for the Boxes.
    if most.size > 189 or most.levels > 11 { continue }

    for release in every_release() {
      nodes = nodes_in(model.draw_piece(release, piece, Map(), []) else continue)
      expect nodes.sum(node => 1 + node.properties.size) <= most.size
    }

    for excess in [0, 1] {
      wide = box_of([piece] + List.filled(199 - most.size + excess, box_of([])))
      for padded in [wide, boxed(piece, 12 - most.levels + excess)] {
        var next = copy state
        change = Change.put_component("Padded", Component { ..container, fallbacks: [padded] })
        expect apply(edit next, change) == if excess == 0 { none } else { :invalid }
      }
    }

    // The later fallbacks may use this one.
    kept = Change.put_component("C{number}", Component { ..container, fallbacks: [piece] })
    expect apply(edit state, kept) is none and model.apply(kept) is none
  }
}

// Checks 10 screens on every release, even those that couldn't be saved. Returns what became of
// each part that has alternatives.
fn compare_choices(seed: u64) -> List<Text> {
  var rng = random.new(seed), outcomes = List<Text>()
  (state, model) = random_catalog(edit rng)
  for _ in 0..10 {
    screen = random_screen(edit rng, model.components)
    if not model.fits_screen(screen) { continue }
    check_screen(state, model, screen)
    for release in every_release() {
      for part in parts_in(screen.root).filter(it => not alternatives_of(it).is_empty()) {
        outcomes.push(model.outcome(release, part))
      }
    }
  }

  outcomes
}

fn Model.outcome(self, release: Release, part: Part) -> Text {
  is_drawn = @draw(release, part.component, part.properties, []) is not none
  kind = if is_drawn { "drawable" } else { "undrawable" }
  at = @choose(release, part) else return "{kind} part, no alternative"
  contains_essential = parts_in(part)[1..].any(it => it.essential)
  if contains_essential { "essential parts inside" } else { "{kind} part, alternative {at + 1}" }
}

test "the choice among alternatives agrees with the model" (seed: u64) {
  set_time_limit(120s)
  _ = compare_choices(seed)
}

test "the random screens try each kind of choice" {
  set_time_limit(120s)
  expect common_outcomes(List.filled_by(200, seed => compare_choices(u64(seed)))) == [
    "drawable part, alternative 1",
    "drawable part, alternative 2",
    "drawable part, alternative 3",
    "drawable part, no alternative",
    "essential parts inside",
    "undrawable part, alternative 1",
    "undrawable part, alternative 2",
    "undrawable part, alternative 3",
    "undrawable part, no alternative",
  ]
}

// Stores up to 10 screens, and fetches each as the hotfix 1.2.10 of each platform, whose base is
// 1.2.9. Returns how each fetch ended.
fn compare_hotfixes(seed: u64) -> List<Text> {
  var rng = random.new(seed), outcomes = List<Text>()
  var (state, model) = random_catalog(edit rng)
  for platform in Platform.all {
    recorded = Change.put_release(Release { platform, version: versions[1] }, false)
    expect apply(edit state, recorded) is none and model.apply(recorded) is none
  }

  for _ in 0..10 {
    screen = random_screen(edit rng, model.components)
    if apply(edit state, :put_screen("one", screen)) is not none { continue }
    for platform in Platform.all {
      hotfix = Release { platform, version: versions[2] }
      expect fetch_from(state, hotfix, "one") == model.fetch(hotfix, screen)
      outcomes.push(model.hotfix_outcome(hotfix, screen))
    }
  }

  outcomes
}

fn Model.hotfix_outcome(self, hotfix: Release, screen: Screen) -> Text {
  own = @reply(hotfix, screen)
  base = @base(hotfix) else panic("a hotfix has no base")
  root = @reply(base, screen)
    else return if own is none { "both refused" } else { "only the base refused" }
  mismatch = @mismatch(hotfix, screen, root)
    else return if own == root { "the same tree" } else { "the base's tree" }
  if own is not none { return "its own tree for {mismatch}" }
  match mismatch {
    :unknown_content => "refused for {mismatch}"
    :needless_alternative => "the base's tree despite {mismatch}"
  }
}

test "what a hotfix gets agrees with the model" (seed: u64) {
  set_time_limit(120s)
  _ = compare_hotfixes(seed)
}

test "the random screens try each way that a hotfix can differ from its base" {
  set_time_limit(120s)
  expect common_outcomes(List.filled_by(200, seed => compare_hotfixes(u64(seed)))) == [
    "both refused",
    "its own tree for needless_alternative",
    "its own tree for unknown_content",
    "only the base refused",
    "refused for unknown_content",
    "the base's tree",
    "the same tree",
  ]
}
