import ./release { Support }
import ./samples { component_of, sample_catalog }

// A component that no release knows, with one fallback.
fn rebuilt_as(fallback: Str) -> Component {
  properties = `{"note":{"type":"text"},"count":{"type":"number","required":true}}`
  component_of(`{"releases":{},"properties":` + properties + `,"fallbacks":[` + fallback + `]}`)
}

fn container_of(names: [Text]) -> Component {
  children = names.map(name => `{"component":"` + name + `"}`).join(",")
  rebuilt_as(`{"component":"Column","children":[` + children + `]}`)
}

// Like `container_of`, but with no properties to set, so that it's easy to use in another.
fn group_of(names: [Text]) -> Component { Component { ..container_of(names), properties: Map() } }

test "a fallback can't lead back to its own component" {
  expect sample_catalog().including("A", group_of(["A"])) fails Refusal {
    reason: :fallback_loop,
    ..,
  }

  chain = sample_catalog()
    .including("A", group_of([]))
    .including("B", group_of(["A"]))
    .including("C", group_of(["B"]))
  expect chain.including("A", group_of(["C"])) fails Refusal {
    reason: :fallback_loop,
    message: "the fallbacks of A, B, C would never end",
  }
}

test "a retired component can fall back on one that was registered later" {
  changed = sample_catalog()
    .including("Old", group_of([]))
    .including("New", group_of([]))
    .including("Old", group_of(["New"]))
  expect changed.components.keys().last_items(2) == ["New", "Old"]
}

test "a fallback has to fit the components that it uses" {
  (fallback, problem) = each(
    (`{"component":"Nothing"}`, "isn't registered"),
    (`{"component":"Label"}`, "needs text"),
    (`{"component":"Column","properties":{"gap":{"value":1}}}`, "has no property gap"),
    (`{"component":"Label","properties":{"text":{"value":1}}}`, "needs a text for text"),
    (`{"component":"Label","properties":{"text":{"from":"count"}}}`, "needs a text for text"),
    (`{"component":"Label","properties":{"text":{"from":"note"}}}`, "from the optional note"),
    (`{"component":"Label","properties":{"text":{"from":"x"}}}`, "isn't a property"),
    (`{"component":"Map","children":[{"component":"Map"}]}`, "takes no children"),
    (`{"component":"Column","children":[{"component":"Label"}]}`, "needs text"),
    (`{"component":"Column","children":["children"]}`, "its component takes none"),
    (`{"component":"Column","children":["children","children"]}`, "only once"),
  )
  message = {
    _ = sample_catalog().including("A", rebuilt_as(fallback))
    ""
  } catch Refusal(refused) {
    refused.message
  }

  expect message.contains(problem)
}

test "a component that a fallback uses can't be removed" {
  samples = sample_catalog()
  expect samples.without("Label") fails Refusal { reason: :in_use, .. }
  expect not samples.without("Offer").components.has("Offer")
}

test "fallbacks can't multiply past 200 pieces, even by a change at the bottom" {
  wide = sample_catalog()
    .including("Leaf", Component { releases: Support {} })
    .including("Wide", group_of(List.filled(199, "Leaf")))
  expect wide.including("Wider", group_of(["Wide"])) fails Refusal { reason: :invalid, .. }
  expect wide.including("Leaf", group_of(["Map"])) fails Refusal { reason: :invalid, .. }
}

test "fallbacks can't nest past 12 levels" {
  var nested = sample_catalog().including("L1", group_of([]))
  for level in 2..=12 {
    nested = nested.including("L{level}", group_of(["L{level - 1}"]))
  }

  expect nested.including("L13", group_of(["L12"])) fails Refusal { reason: :invalid, .. }
}
