// Checks needs against many releases at once. It gives the same answers as making a plan for each
// release and asking `Need.is_met`, which would take seconds when there are years of releases.
import bitset { BitSet }
import ./catalog { Catalog }
import ./component { Component, Name }
import ./fallback { Piece }
import ./need { Aspect, Need }
import ./release { Platform, Release, Support, Version }

pub data Shortfall { need: Need, release: Release }

// Returns a need that one of these releases doesn't meet, if there is one.
pub fn find_shortfall(needs: [Need], catalog: Catalog, releases: [Release]) -> Shortfall? {
  timeline = Timeline(releases)
  var coverages = Map<Name, Coverage>()
  for name in catalog.reachable_from(Set.of(needs.map(need => need.component))) {
    coverages[name] = Coverage(catalog.components[name], timeline, coverages)
  }

  for need in needs {
    met = coverages[need.component].meeting(need.aspect, catalog.components[need.component])
    if met.complement(releases.size).first_from(0) is some(at) {
      return Shortfall { need, release: timeline.releases[at] }
    }
  }

  none
}

// A set of releases is a set of positions in this list. It's sorted, so a span is a range of them.
type Timeline { releases: List<Release> }

fn Timeline.new(releases: [Release]) -> Timeline {
  Timeline { releases: releases.sorted_by(it => (Int(it.platform), it.version)) }
}

fn Timeline.within(self, support: Support) -> BitSet {
  var found = BitSet()
  for platform in Platform.all {
    span = support.on(platform) else continue
    _ = found.add_range(@count_before(platform, span.from), @count_before(platform, span.before))
  }

  found
}

// With no version, this counts to the end of the platform's releases.
fn Timeline.count_before(self, platform: Platform, version: Version?) -> Size {
  @releases.partition_point(it => {
    if it.platform != platform { return Int(it.platform) < Int(platform) }
    version is not some(end) or it.version < end
  })
}

// The releases that draw a component, that keep its children, and that show each of its properties.
type Coverage { drawn: BitSet, children: BitSet, properties: Map<Name, BitSet> }

// `earlier` has each component that this one's fallbacks use.
fn Coverage.new(
  component: Component,
  timeline: Timeline,
  earlier: Map<Name, Coverage>,
) -> Coverage {
  known = timeline.within(component.releases)
  children = if component.takes_children { known } else { BitSet() }
  var coverage = Coverage { drawn: known, children, properties: Map() }
  for name, property in component.properties {
    coverage.properties[name] =
      intersection(known, timeline.within(property.releases else component.releases))
  }

  for fallback in component.fallbacks {
    var chosen = coverage.drawn.complement(timeline.releases.size)
    for used in fallback.components() { chosen.retain_all(earlier[used].drawn) }
    coverage.drawn.add_all(chosen)
    coverage.add_piece(fallback, chosen, earlier)
  }

  coverage
}

// `showing` is the releases whose tree has this piece in it.
fn Coverage.add_piece(edit self, piece: Piece, showing: BitSet, earlier: Map<Name, Coverage>) {
  used = earlier[piece.component]
  for name, source in piece.properties {
    if source is :from(origin) {
      @properties[origin].add_all(intersection(showing, used.properties[name]))
    }
  }

  showing_children = intersection(showing, used.children)
  for child in piece.children {
    match child {
      :piece(inner) => @add_piece(inner, showing_children, earlier)
      :slot(_) => @children.add_all(showing_children)
    }
  }
}

fn Coverage.meeting(self, aspect: Aspect, component: Component) -> BitSet {
  match aspect {
    :presence => @drawn
    :children => @children
    :property(name) => @properties[name]
    :required_properties => {
      var met = copy @drawn
      for name, property in component.properties {
        if property.required { met.retain_all(@properties[name]) }
      }

      met
    }
  }
}

fn intersection(first: BitSet, second: BitSet) -> BitSet {
  var both = copy first
  both.retain_all(second)
  both
}
