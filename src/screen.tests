import ./refusal { Refusal }
import ./samples { column_of, sample_catalog, screen_of }

fn problem_with(screen: Screen) -> Text? {
  screen.check(sample_catalog()) catch Refusal(refused) { return refused.message }
  none
}

test "each part has to fit its component" {
  (part, problem) = each(
    (`{"id":"a","component":"Video"}`, "part a's Video isn't registered"),
    (`{"id":"a","component":"Label"}`, "part a's Label needs text"),
    (`{"id":"a","component":"Map","properties":{"x":1}}`, "part a's Map has no property x"),
    (
      `{"id":"a","component":"Card","properties":{"title":1}}`,
      "part a's Card needs a text for title",
    ),
    (
      `{"id":"a","component":"Map","children":[{"id":"b","component":"Map"}]}`,
      "part a's Map takes no children",
    ),
    (
      `{"id":"a","component":"Map","essential_properties":["x"]}`,
      "part a's Map doesn't set its essential x",
    ),
    (`{"id":"page","component":"Map"}`, "two parts have the id page"),
  )
  expect problem_with(screen_of(column_of([part]))) == problem
}

test "a screen has at most 500 parts" {
  var root = Part { id: "page", component: "Column" }
  for number in 1..500 {
    root.children.push(Part { id: "p{number}", component: "Map" })
  }

  expect problem_with(Screen { root }) is none
  root.children.push(Part { id: "last", component: "Map" })
  expect problem_with(Screen { root }) == "a screen has at most 500 parts"
}

test "a screen has at most 20 levels" {
  var root = Part { id: "p1", component: "Map" }
  for level in 2..=20 {
    root = Part { id: "p{level}", component: "Column", children: [root] }
  }

  expect problem_with(Screen { root }) is none
  root = Part { id: "page", component: "Column", children: [root] }
  expect problem_with(Screen { root }) == "a screen has at most 20 levels"
}
