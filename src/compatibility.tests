import ./component { Property }
import ./release { Support }
import ./samples { sample_catalog }

test "a component that a fallback uses can only be extended" {
  samples = sample_catalog()
  label = samples.components["Label"]

  var extended = copy label
  extended.properties["bold"] = Property { kind: :boolean, releases: Support {} }
  expect check(samples, "Label", extended, none) succeeds
  expect samples.including("Label", extended).components["Label"] == extended

  var changed = copy label
  match each(0..5) {
    0 => changed.properties.swap_remove("size")
    1 => changed.properties["size"] = Property { kind: :text }
    2 => changed.properties["size"] = Property { kind: :number, required: true }
    3 => changed.properties["bold"] = Property { kind: :boolean, required: true }
    else => changed.properties["bold"] = Property { kind: :boolean }
  }

  expect check(samples, "Label", changed, none) fails Refusal { reason: :in_use, .. }

  childless = Component { releases: Support {} }
  expect check(samples, "Column", childless, none) fails Refusal { reason: :in_use, .. }
}
