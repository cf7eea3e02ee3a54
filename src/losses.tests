import ./bodies { essential_map, page_of }
import ./release { Standing }
import ./samples { ios, sample_catalog, screen_of }

fn shop() -> Screen {
  screen_of(page_of([
    `{"id":"offer","component":"Offer","properties":{"price":"5","glows":true}}`,
    `{"id":"teaser","component":"Teaser","properties":{"place":"Oslo"},"children":[`
      + `{"id":"box","component":"Column","children":[{"id":"inner","component":"Column"}]}]}`,
    essential_map,
  ]))
}

fn losses_on(major: Int, screen: Screen) -> Losses {
  samples = sample_catalog()
  for_release(screen, Survey.of_all(samples, [ios(major)]), ios(major))
}

test "the newest release loses nothing" { expect losses_on(4, shop()) == Losses {} }

test "each kind of loss is listed, in the screen's order" {
  expect losses_on(2, shop()) == Losses {
    essential: ["part map or a required property of it"],
    dropped_parts: ["box", "inner", "map"],
    rebuilt_parts: ["offer", "teaser"],
    dropped_properties: [
      DroppedProperty { part: "offer", property: "glows" },
      DroppedProperty { part: "teaser", property: "place" },
    ],
  }
}

test "releases that lose the same things are one group, and the largest is first" {
  releases = [(1, 10), (2, 20), (3, 25), (4, 100), (5, 1)].map(
    ((major, customers)) => RecordedRelease(ios(major), Standing { supported: false, customers })
  )
  groups = by_group(shop(), sample_catalog(), releases)
  expect groups.map(group => group.customers) == [101, 30, 25]
  expect groups[1].releases.map(it => it.version.major) == [1, 2]
}

test "a property that's named twice as essential is lost once" {
  label = `{"id":"a","component":"Label","properties":{"text":"a","size":2},`
  screen = screen_of(page_of([label + `"essential_properties":["size","size"]}`]))
  expect losses_on(1, screen).essential == ["the essential size of part a"]
}

const essential_map_or_note = `{"id":"map","component":"Map","essential":true,`
  + `"alternatives":[{"id":"note","component":"Label","properties":{"text":"Oslo","size":2}}]}`

// A Teaser that holds these parts. No fallback of it keeps them.
fn teaser_of(children: Str, alternatives: Str = "") -> Screen {
  screen_of(page_of([
    `{"id":"t","component":"Teaser","properties":{"place":"Oslo"},`
      + `"children":[`
      + children
      + `],"alternatives":[`
      + alternatives
      + "]}",
  ]))
}

const list = `{"id":"list","component":"Column","children":["children"]}`

test "a part that's replaced is in no other list" {
  expect losses_on(2, teaser_of(essential_map_or_note, list)) == Losses {
    replaced_parts: [
      ReplacedPart { part: "t", by: "list" },
      ReplacedPart { part: "map", by: "note" },
    ],
  }
}

test "a part that's left out with something around it is only dropped" {
  expect losses_on(2, teaser_of(essential_map_or_note)) == Losses {
    essential: ["the essential parts inside part t"],
    dropped_parts: ["map"],
    rebuilt_parts: ["t"],
    dropped_properties: [DroppedProperty { part: "t", property: "place" }],
  }
}

test "if no alternative will do, the losses are as if there were none" {
  losses = losses_on(1, teaser_of(essential_map_or_note, list))
  expect losses == losses_on(1, teaser_of(essential_map))
  expect losses.essential.size == 2
}
