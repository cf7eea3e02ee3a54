// Checks needs against many releases at once. It gives the same answers as making a plan for each
// release and asking `Need.is_met`, which would take seconds when there are years of releases.
import bitset { BitSet }
import ./catalog { Catalog }
import ./component { Component, Name }
import ./drawing {
  draws, draws_piece, first_drawn, keeps_children, piece_keeps_children, piece_shows, shows,
}
import ./essentials { is_required, meets }
import ./fallback { Piece, Source }
import ./known { App, is_older, understands }
import ./need { Aspect, Need }
import ./release { Platform, Release, Support, Version }

pub data Shortfall { need: Need, release: Release }

// Returns a need that one of these releases doesn't meet, if there is one.
pub fn find_shortfall(needs: [Need], catalog: Catalog, releases: [Release]) -> Shortfall? {
  claim if result is some(found) {
    needs.has(found.need)
      and releases.has(found.release)
      and not meets(App { catalog, release: found.release }, found.need)
  } else {
    every need in needs {
      every release in releases { meets(App { catalog, release }, need) }
    }
  }

  survey = Survey(catalog, Set.of(needs.map(need => need.component)), releases)
  for done, need in needs {
    invariant every i in 0..done {
      every release in survey.timeline.releases { meets(App { catalog, release }, needs[i]) }
    }

    if survey.all_but(survey.meeting(need)).first_from(0) is some(at) {
      return Shortfall { need, release: survey.timeline.releases[at] }
    }
  }

  none
}

// What some releases can draw of some components. It answers with sets of the releases' positions.
pub type Survey {
  pub readonly catalog: read Catalog,
  timeline: Timeline,
  coverages: Map<Name, Coverage>,
}
  claim every name, coverage in @coverages {
    every at, release in @timeline.releases {
      coverage.is_right(App { catalog: @catalog, release }, name, at)
    }
  }

pub fn Survey.new(catalog: Catalog, take components: Set<Name>, releases: [Release]) -> Survey {
  claim identical(result.catalog, catalog)
  claim every release: Release { result.releases().has(release) == releases.has(release) }

  timeline = Timeline(releases)
  coverages = coverages_of(catalog.reachable_from(components), catalog, timeline)
  Survey { catalog, timeline, coverages }
}

// Surveys every component.
pub fn Survey.of_all(catalog: Catalog, releases: [Release]) -> Survey {
  Survey(catalog, Set.of(catalog.components.keys()), releases)
}

// The releases, by their positions.
pub fn Survey.releases(self) -> [Release] { @timeline.releases }

// Whether it's of the app's catalog, and has the app's release at this position.
pub spec fn Survey.has_app(self, app: App, at: Int) -> Bool {
  identical(app.catalog, @catalog) and @releases().get(at) == some(app.release)
}

pub fn Survey.coverage(self, component: Name) -> read Coverage {
  claim every app: App, at: Size {
    if @has_app(app, at) { result.is_right(app, component, at) }
  }

  @coverages[component]
}

pub fn Survey.position(self, release: Release) -> Size {
  at = @timeline.count_before(release.platform, release.version)
  if @timeline.releases.get(at) != release { panic("this release wasn't surveyed") }
  at
}

pub fn Survey.all_but(self, releases: BitSet) -> BitSet {
  releases.complement(@timeline.releases.size)
}

pub fn Survey.meeting(self, need: Need) -> BitSet {
  claim every at, release in @timeline.releases {
    result.has(at) == meets(App { catalog: @catalog, release }, need)
  }

  @coverages[need.component].meeting(need.aspect, @catalog.components[need.component])
}

// The releases that know the component itself, and so need no fallback for it.
pub fn Survey.knowing(self, component: Name) -> BitSet {
  @timeline.within(@catalog.components[component].releases)
}

fn coverages_of(names: [Name], catalog: Catalog, timeline: Timeline) -> Map<Name, Coverage> {
  proved require catalog.is_in_order(names)
  claim every name, coverage in result {
    every at, release in timeline.releases { coverage.is_right(App { catalog, release }, name, at) }
  }

  var coverages = Map<Name, Coverage>()
  for done, name in names {
    invariant every i in 0..done { coverages.has(names[i]) }

    coverages[name] = Coverage(catalog.components[name], timeline, coverages)
  }

  coverages
}

// A set of releases is a set of positions in this list. It's sorted, so a span is a range of them.
type Timeline { releases: List<Release> }
  claim every j in 0..@releases.size {
    every i in 0..j {
      not sorts_before(@releases[j], @releases[i].platform, @releases[i].version)
    }
  }

spec fn sorts_before(release: Release, platform: Platform, version: Version?) -> Bool {
  if release.platform != platform { return release.platform is :ios }
  version is not some(end) or is_older(release.version, end)
}

fn Timeline.new(releases: [Release]) -> Timeline {
  claim is_permutation(result.releases, releases)

  Timeline { releases: releases.sorted_by(it => (Int(it.platform), it.version)) }
}

fn Timeline.within(self, support: Support) -> BitSet {
  claim every at, release in @releases { result.has(at) == understands(release, support) }

  var found = BitSet()
  for platform in Platform.all {
    span = support.on(platform) else continue
    _ = found.add_range(@count_before(platform, span.from), @count_before(platform, span.before))
  }

  found
}

// With no version, this counts to the end of the platform's releases.
fn Timeline.count_before(self, platform: Platform, version: Version?) -> Size {
  claim every at, release in @releases { (at < result) == sorts_before(release, platform, version) }

  @releases.partition_point(it => {
    if it.platform != platform { return Int(it.platform) < Int(platform) }
    version is not some(end) or it.version < end
  })
}

// The releases that draw a component, that keep its children, and that show each of its properties.
pub type Coverage {
  pub readonly drawn: BitSet,
  pub readonly children: BitSet,
  pub readonly properties: Map<Name, BitSet>,
}

// Whether it gives the right answers about `name` for the app's release, whose position is `at`.
pub spec fn Coverage.is_right(self, app: App, name: Name, at: Int) -> Bool {
  @drawn.has(at) == draws(app, name)
    and @children.has(at) == keeps_children(app, name)
    and every property, showing in @properties { showing.has(at) == shows(app, name, property) }
}

spec fn are_right(coverages: Map<Name, Coverage>, app: App, at: Int) -> Bool {
  every name, coverage in coverages { coverage.is_right(app, name, at) }
}

// `earlier` has each component that this one's fallbacks use.
fn Coverage.new(
  component: Component,
  timeline: Timeline,
  earlier: Map<Name, Coverage>,
) -> Coverage {
  claim every app: App, name: Name {
    every at, release in timeline.releases {
      if app.release == release
          and identical(app.catalog.components.get(name), some(component))
          and are_right(earlier, app, at) {
        result.is_right(app, name, at)
      }
    }
  }

  var coverage = Coverage.where_known(component, timeline)
  spec known = coverage
  for done, fallback in component.fallbacks {
    invariant every app: App {
      every at in 0..timeline.releases.size {
        if are_right(earlier, app, at) {
          coverage.extends(
            known,
            app,
            at,
            if known.drawn.has(at) { none } else { first_drawn(app, component.fallbacks[..done]) },
          )
            and coverage.drawn.has(at)
              == (known.drawn.has(at) or first_drawn(app, component.fallbacks[..done]) is not none)
        }
      }
    }

    coverage.add_fallback(fallback, timeline, earlier)
  }

  coverage
}

// Whether at this position it has what `was` had, and also what `added` keeps.
spec fn Coverage.extends(self, was: Coverage, app: App, at: Int, added: Piece?) -> Bool {
  @children.has(at)
      == (was.children.has(at) or (added is some(piece) and piece_keeps_children(app, piece)))
    and every property, showing in @properties {
      was.properties.get(property) is some(showed)
        and showing.has(at)
          == (showed.has(at) or (added is some(piece) and piece_shows(app, piece, property)))
    }
}

// Leaves out the fallbacks.
fn Coverage.where_known(component: Component, timeline: Timeline) -> Coverage {
  claim every at, release in timeline.releases {
    result.drawn.has(at) == understands(release, component.releases)
      and result.children.has(at) == (result.drawn.has(at) and component.takes_children)
  }

  claim every name, showing in result.properties {
    component.properties.get(name) is some(property) and every at, release in timeline.releases {
      showing.has(at)
        == (understands(release, component.releases)
          and understands(release, property.releases else component.releases))
    }
  }

  known = timeline.within(component.releases)
  var properties = Map<Name, BitSet>()
  for name, property in component.properties {
    properties[name] =
      intersection(known, timeline.within(property.releases else component.releases))
  }

  Coverage {
    drawn: known,
    children: if component.takes_children { known } else { BitSet() },
    properties,
  }
}

// Adds the releases that can draw this fallback, and had no way to draw the component before.
fn Coverage.add_fallback(
  edit self,
  fallback: Piece,
  timeline: Timeline,
  earlier: Map<Name, Coverage>,
) {
  claim every app: App {
    every at in 0..timeline.releases.size {
      if are_right(earlier, app, at) {
        @drawn.has(at) == ((old @drawn).has(at) or draws_piece(app, fallback))
          and @extends(
            old self,
            app,
            at,
            if not (old @drawn).has(at) and draws_piece(app, fallback) { fallback } else { none },
          )
      }
    }
  }

  var chosen = @drawn.complement(timeline.releases.size)
  components = fallback.components()
  for done, used in components {
    invariant every app: App {
      every at in 0..timeline.releases.size {
        if are_right(earlier, app, at) {
          chosen.has(at)
            == (not @drawn.has(at) and every i in 0..done { draws(app, components[i]) })
        }
      }
    }

    chosen.retain_all(earlier[used].drawn)
  }

  prove every app: App {
    draws_piece(app, fallback) == every used in components { draws(app, used) }
  } by {
    drawing.draws_all_it_mentions(app, fallback)
  }

  @drawn.add_all(chosen)
  @add_piece(fallback, chosen, earlier)
}

// `showing` is the releases whose tree has this piece in it.
fn Coverage.add_piece(edit self, piece: Piece, showing: BitSet, earlier: Map<Name, Coverage>) {
  claim identical(@drawn, old @drawn)
  claim every app: App, at: Size {
    if are_right(earlier, app, at) {
      @extends(old self, app, at, if showing.has(at) { piece } else { none })
    }
  }

  used = earlier[piece.component]
  add_sources(edit @properties, piece.properties, showing, used)
  spec before_children = self

  showing_children = intersection(showing, used.children)
  for done, child in piece.children {
    invariant identical(@drawn, old @drawn)
    invariant every app: App, at: Size {
      if are_right(earlier, app, at) {
        @children.has(at)
          == ((old @children).has(at)
            or (showing_children.has(at) and any i in 0..done {
              piece.children[i] is not :piece(inner) or piece_keeps_children(app, inner)
            }))
      }
    }

    invariant every app: App, at: Size {
      if are_right(earlier, app, at) {
        every property, shown in @properties {
          before_children.properties.get(property) is some(showed)
            and shown.has(at)
              == (showed.has(at)
                or (showing_children.has(at) and any i in 0..done {
                  piece.children[i] is :piece(inner) and piece_shows(app, inner, property)
                }))
        }
      }
    }

    match child {
      :piece(inner) => @add_piece(inner, showing_children, earlier)
      :slot(_) => @children.add_all(showing_children)
    }
  }
}

// Adds the releases on which a piece shows each of its owner's properties. `used` is the coverage
// of the piece's component.
fn add_sources(
  edit properties: Map<Name, BitSet>,
  sources: Map<Name, Source>,
  showing: BitSet,
  used: Coverage,
) {
  claim every name, source in sources { source is not :from(_) or used.properties.has(name) }
  claim every property, shown in properties {
    (old properties).get(property) is some(showed) and every at: Size {
      shown.has(at)
        == (showed.has(at)
          or (showing.has(at) and any name, source in sources {
            source is :from(origin)
              and origin == property
              and used.properties.get(name) is some(own)
              and own.has(at)
          }))
    }
  }

  for name, source in sources {
    invariant every property, shown in properties {
      (old properties).get(property) is some(showed) and every at: Size {
        shown.has(at)
          == (showed.has(at)
            or (showing.has(at) and any done, given in sources {
              not _rest.has(done)
                and given is :from(origin)
                and origin == property
                and used.properties.get(done) is some(own)
                and own.has(at)
            }))
      }
    }

    if source is :from(origin) {
      properties[origin].add_all(intersection(showing, used.properties[name]))
    }
  }
}

fn Coverage.meeting(self, aspect: Aspect, component: Component) -> BitSet {
  claim every app: App, need: Need, at: Size {
    if need.aspect == aspect
        and identical(app.catalog.components.get(need.component), some(component))
        and @is_right(app, need.component, at) {
      result.has(at) == meets(app, need)
    }
  }

  match aspect {
    :presence => @drawn
    :children => @children
    :property(name) => @properties[name]
    :required_properties => {
      var met = copy @drawn
      for name, property in component.properties {
        invariant every done, it in component.properties {
          _rest.has(done) or not it.required or @properties.has(done)
        }

        invariant every at: Size {
          met.has(at)
            == (@drawn.has(at) and every done, it in component.properties {
              _rest.has(done)
                or not it.required
                or (@properties.get(done) is some(shown) and shown.has(at))
            })
        }

        if property.required { met.retain_all(@properties[name]) }
      }

      met
    }
  }
}

pub fn intersection(first: BitSet, second: BitSet) -> BitSet {
  claim every at: Int { result.has(at) == (first.has(at) and second.has(at)) }

  var both = copy first
  both.retain_all(second)
  both
}
