// The answers of choice.stet, for all of a survey's releases at once. A change may have to run this
// on every stored screen, so it reads the coverages in place.
//
// Its names are from alternative_rules.stet too. `where_is_enough` returns the releases for which
// `is_enough` holds, and a function whose name begins with `retain_` removes the others from a set.
import bitset { BitSet }
import ./alternative { Alternative }
import ./alternative_rules { arrives_whole, is_enough, is_served, places_children, stands_in }
import ./coverage { Survey, intersection }
import ./drawing { draws, keeps_children, shows }
import ./essentials {
  can_be_sent, contains_essential, is_or_contains_essential, keeps_essentials, meets,
}
import ./known { App }
import ./need { Need }
import ./screen { Part, Screen }

// Whether each release gets something for the screen's root, and loses no essential part.
pub fn can_all_be_sent(screen: Screen, survey: Survey) -> Bool {
  claim result == every release in survey.releases() {
    can_be_sent(App { catalog: survey.catalog, release }, screen)
  }

  var releases = survey.all_but(BitSet())
  needs_place = retain_where_all_keep_essentials(edit releases, screen.root.children, survey)
  releases.retain_all(where_is_served(screen.root, needs_place, survey))
  prove every at, release in survey.releases() {
    survey.has_app(App { catalog: survey.catalog, release }, at)
      and releases.has(at) == can_be_sent(App { catalog: survey.catalog, release }, screen)
  }

  survey.all_but(releases).first_from(0) is none
}

// For each of the part's alternatives, the releases that get it, if they've a place for the part.
pub fn where_replaced(part: Part, survey: Survey) -> List<BitSet> {
  var undecided = survey.all_but(BitSet())
  needs_place = retain_where_all_keep_essentials(edit undecided, part.children, survey)
  undecided.remove_all(where_is_enough(part, needs_place, survey))

  var chosen = List<BitSet>()
  for alternative in part.alternatives() {
    releases = intersection(undecided, where_stands_in(alternative, needs_place, survey))
    undecided.remove_all(releases)
    chosen.push(releases)
  }

  chosen
}

// Removes the releases that lose an essential part among these, or inside them. Returns whether
// there's any such part to lose.
fn retain_where_all_keep_essentials(edit releases: BitSet, parts: [Part], survey: Survey) -> Bool {
  claim result == any part in parts { is_or_contains_essential(part) }
  claim every app: App, at: Size {
    if survey.has_app(app, at) {
      releases.has(at)
        == ((old releases).has(at) and every part in parts { keeps_essentials(app, part) })
    }
  }

  var has_any = false
  for done, part in parts {
    invariant has_any == any i in 0..done { is_or_contains_essential(parts[i]) }

    needs_place = retain_where_all_keep_essentials(edit releases, part.children, survey)
    if needs_place or part.is_essential() {
      releases.retain_all(where_is_served(part, needs_place, survey))
      has_any = true
    }
  }

  has_any
}

// The releases for which the part or one of its alternatives will do. `needs_place` says whether
// there's an essential part inside it.
fn where_is_served(part: Part, needs_place: Bool, survey: Survey) -> BitSet {
  proved require needs_place == contains_essential(part)
  claim every app: App, at: Size {
    if survey.has_app(app, at) { result.has(at) == is_served(app, part) }
  }

  var releases = where_is_enough(part, needs_place, survey)
  for done, alternative in part.alternatives() {
    invariant every app: App, at: Size {
      if survey.has_app(app, at) {
        releases.has(at)
          == (is_enough(app, part)
            or any i in 0..done { stands_in(app, part, part.alternatives()[i]) })
      }
    }

    releases.add_all(where_stands_in(alternative, needs_place, survey))
  }

  releases
}

fn where_is_enough(part: Part, needs_place: Bool, survey: Survey) -> BitSet {
  proved require needs_place == contains_essential(part)
  claim every app: App, at: Size {
    if survey.has_app(app, at) { result.has(at) == is_enough(app, part) }
  }

  covered = survey.coverage(part.component)
  var releases = if part.is_essential() {
    survey.meeting(Need { component: part.component, aspect: :required_properties })
  } else {
    copy covered.drawn
  }

  prove every app: App, at: Size {
    if survey.has_app(app, at) {
      releases.has(at)
        == (draws(app, part.component)
          and (not part.is_essential()
            or meets(app, Need { component: part.component, aspect: :required_properties })))
    }
  }

  spec before = releases
  for done, name in part.essential_properties {
    invariant every app: App, at: Size {
      if survey.has_app(app, at) {
        releases.has(at)
          == (before.has(at)
            and every i in 0..done { shows(app, part.component, part.essential_properties[i]) })
      }
    }

    releases.retain_all(covered.properties[name])
  }

  if needs_place { releases.retain_all(covered.children) }
  releases
}

fn where_stands_in(alternative: Alternative, needs_place: Bool, survey: Survey) -> BitSet {
  claim every app: App, at: Size {
    if survey.has_app(app, at) {
      result.has(at)
        == (arrives_whole(app, alternative)
          and (not needs_place or places_children(app, alternative)))
    }
  }

  var releases = if needs_place {
    where_places_children(alternative, survey)
  } else {
    survey.all_but(BitSet())
  }

  retain_where_arrives_whole(edit releases, alternative, survey)
  releases
}

fn retain_where_arrives_whole(edit releases: BitSet, part: Alternative, survey: Survey) {
  claim every app: App, at: Size {
    if survey.has_app(app, at) {
      releases.has(at) == ((old releases).has(at) and arrives_whole(app, part))
    }
  }

  covered = survey.coverage(part.component)
  releases.retain_all(covered.drawn)
  for name, _ in part.properties {
    invariant every app: App, at: Size {
      if survey.has_app(app, at) {
        releases.has(at)
          == ((old releases).has(at)
            and draws(app, part.component)
            and every key, _ in part.properties {
              _rest.has(key) or shows(app, part.component, key)
            })
      }
    }

    releases.retain_all(covered.properties[name])
  }

  spec before = releases
  for done, child in part.children {
    invariant every app: App, at: Size {
      if survey.has_app(app, at) {
        releases.has(at)
          == (before.has(at) and every i in 0..done {
            part.children[i] is not :part(inner)
              or (keeps_children(app, part.component) and arrives_whole(app, inner))
          })
      }
    }

    :part(inner) = child else continue
    releases.retain_all(covered.children)
    retain_where_arrives_whole(edit releases, inner, survey)
  }
}

// The releases on which the original's children would reach the app, at the marker.
pub fn where_places_children(part: Alternative, survey: Survey) -> BitSet {
  claim every app: App, at: Size {
    if survey.has_app(app, at) { result.has(at) == places_children(app, part) }
  }

  var releases = BitSet()
  for done, child in part.children {
    invariant every app: App, at: Size {
      if survey.has_app(app, at) {
        releases.has(at) == any i in 0..done {
          part.children[i] is not :part(inner) or places_children(app, inner)
        }
      }
    }

    releases.add_all(
      if child is :part(inner) {
        where_places_children(inner, survey)
      } else {
        survey.all_but(BitSet())
      }
    )
  }

  releases.retain_all(survey.coverage(part.component).children)
  releases
}
