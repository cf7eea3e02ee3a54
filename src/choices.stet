// The answers of choice.stet, for all of a survey's releases at once. A change may have to run this
// on every stored screen, so it reads the coverages in place.
import bitset { BitSet }
import ./alternative { Alternative }
import ./coverage { Survey, intersection }
import ./screen { Part, Screen }

// Whether each release gets something for the screen's root, and loses no essential part.
pub fn can_all_be_sent(screen: Screen, survey: Survey) -> Bool {
  var releases = survey.all_but(BitSet())
  needs_place = retain_keeping(edit releases, screen.root.children, survey)
  releases.retain_all(serving(screen.root, needs_place, survey))
  survey.all_but(releases).first_from(0) is none
}

// For each of the part's alternatives, the releases that get it, if they've a place for the part.
pub fn replacing(part: Part, survey: Survey) -> List<BitSet> {
  var undecided = survey.all_but(BitSet())
  needs_place = retain_keeping(edit undecided, part.children, survey)
  undecided.remove_all(taking_part(part, needs_place, survey))

  var chosen = List<BitSet>()
  for offered in part.alternatives() {
    releases = intersection(undecided, taking_alternative(offered, needs_place, survey))
    undecided.remove_all(releases)
    chosen.push(releases)
  }

  chosen
}

// Removes the releases that lose an essential part among these, or inside them. Returns whether
// there's any such part to lose.
fn retain_keeping(edit releases: BitSet, parts: [Part], survey: Survey) -> Bool {
  var has_any = false
  for part in parts {
    needs_place = retain_keeping(edit releases, part.children, survey)
    if needs_place or part.is_essential() {
      releases.retain_all(serving(part, needs_place, survey))
      has_any = true
    }
  }

  has_any
}

// The releases for which the part or one of its alternatives will do. `needs_place` says whether
// there's an essential part inside it.
fn serving(part: Part, needs_place: Bool, survey: Survey) -> BitSet {
  var releases = taking_part(part, needs_place, survey)
  for offered in part.alternatives() {
    releases.add_all(taking_alternative(offered, needs_place, survey))
  }

  releases
}

fn taking_part(part: Part, needs_place: Bool, survey: Survey) -> BitSet {
  covered = survey.coverage(part.component)
  var releases = if part.is_essential() {
    covered.meeting(:required_properties, survey.catalog.components[part.component])
  } else {
    copy covered.drawn
  }

  for name in part.essential_properties { releases.retain_all(covered.properties[name]) }
  if needs_place { releases.retain_all(covered.children) }
  releases
}

fn taking_alternative(offered: Alternative, needs_place: Bool, survey: Survey) -> BitSet {
  var releases = if needs_place { placing(offered, survey) } else { survey.all_but(BitSet()) }
  retain_whole(edit releases, offered, survey)
  releases
}

fn retain_whole(edit releases: BitSet, part: Alternative, survey: Survey) {
  covered = survey.coverage(part.component)
  releases.retain_all(covered.drawn)
  for name, _ in part.properties { releases.retain_all(covered.properties[name]) }
  for child in part.children {
    :part(inner) = child else continue
    releases.retain_all(covered.children)
    retain_whole(edit releases, inner, survey)
  }
}

// The releases on which the original's children would reach the app, at the marker.
pub fn placing(part: Alternative, survey: Survey) -> BitSet {
  var releases = BitSet()
  for child in part.children {
    releases.add_all(
      if child is :part(inner) { placing(inner, survey) } else { survey.all_but(BitSet()) }
    )
  }

  releases.retain_all(survey.coverage(part.component).children)
  releases
}
