import ./alternative { Item }
import ./bodies { page_of }
import ./refusal { Refusal }
import ./samples { sample_catalog, screen_of }

fn problem_with(screen: Screen) -> Text? {
  screen.check(sample_catalog()) catch Refusal(refused) { return refused.message }
  none
}

test "each part has to fit its component" {
  (part, problem) = each(
    (`{"id":"a","component":"Video"}`, "part a's Video isn't registered"),
    (`{"id":"a","component":"Label"}`, "part a's Label needs text"),
    (`{"id":"a","component":"Map","properties":{"x":1}}`, "part a's Map has no property x"),
    (
      `{"id":"a","component":"Card","properties":{"title":1}}`,
      "part a's Card needs a text for title",
    ),
    (
      `{"id":"a","component":"Map","children":[{"id":"b","component":"Map"}]}`,
      "part a's Map takes no children",
    ),
    (
      `{"id":"a","component":"Map","essential_properties":["x"]}`,
      "part a's Map doesn't set its essential x",
    ),
    (`{"id":"page","component":"Map"}`, "two parts have the id page"),
  )
  expect problem_with(screen_of(page_of([part]))) == problem
}

test "a screen has at most 500 parts" {
  var root = Part { id: "page", component: "Column" }
  for number in 1..500 {
    root.children.push(Part { id: "p{number}", component: "Map" })
  }

  expect problem_with(Screen { root }) is none
  root.children.push(Part { id: "last", component: "Map" })
  expect problem_with(Screen { root }) == "a screen has at most 500 parts"
}

test "a screen has at most 20 levels" {
  var root = Part { id: "p1", component: "Map" }
  for level in 2..=20 {
    root = Part { id: "p{level}", component: "Column", children: [root] }
  }

  expect problem_with(Screen { root }) is none
  root = Part { id: "page", component: "Column", children: [root] }
  expect problem_with(Screen { root }) == "a screen has at most 20 levels"
}

test "each part of an alternative has to fit its component, and the marker its original" {
  (alternative, problem) = each(
    (`{"id":"b","component":"Video"}`, "part b's Video isn't registered"),
    (`{"id":"b","component":"Map","children":["children"]}`, "part b's Map takes no children"),
    (
      `{"id":"b","component":"Column","children":[{"id":"c","component":"Map","essential":true}]}`,
      "part c is in an alternative, so it can't be essential",
    ),
    (
      `{"id":"b","component":"Column","children":["children",`
        + `{"id":"c","component":"Column","children":["children"]}]}`,
      "alternative b can place the children only once",
    ),
    (`{"id":"b","component":"Map"},{"id":"b","component":"Map"}`, "two parts have the id b"),
  )
  part = `{"id":"a","component":"Column","alternatives":[` + alternative + "]}"
  expect problem_with(screen_of(page_of([part]))) == problem
}

// Columns inside each other, to this many levels, with `innermost` in the last.
fn tower(name: Str, levels: Int, innermost: List<Item> = []) -> Alternative {
  children: List<Item> = if levels == 1 {
    innermost
  } else {
    [:part(tower(name, levels - 1, innermost))]
  }

  Alternative { id: "{name}{levels}", component: "Column", children }
}

fn column(id: Name, alternatives: List<Alternative>, children: List<Part>) -> Part {
  Part { id, component: "Column", children, offer: format.Flat(Offer { alternatives }) }
}

test "an alternative stands at its part's level, as the deepest choices around it would put that" {
  // The child is at level 6, under the second alternative's marker.
  around = [
    tower("a", 2, [:marker(:children)]),
    tower("b", 5, [:marker(:children)]),
    tower("c", 20),
  ]
  (levels, innermost) = (each(15, 16), each(List<Item>(), [:marker(:children)]))
  child = column("child", [tower("d", levels, innermost)], [])
  expect problem_with(Screen { root: column("page", around, [child]) })
    == if levels == 15 { none } else { "a screen has at most 20 levels" }
}
