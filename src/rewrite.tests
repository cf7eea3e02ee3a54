import ./bodies { page_of }
import ./samples { ios, sample_catalog, screen_of }

// Writes a tree on one line, as in `Column#page[Label(text="Hi")]`.
fn Node.outline(self) -> Text {
  var text: Text = @component
  if @id is some(id) { text += "#{id}" }
  properties = @properties.map((name, value) => "{name}={json.encode(value)}")
  if not properties.is_empty() { text += "({properties.join(" ")})" }
  if not @children.is_empty() {
    text += "[{@children.map(child => child.outline()).join(" ")}]"
  }

  text
}

// What a release is sent in place of these parts.
fn sent(major: Int, parts: [Text]) -> Text {
  page = for_release(screen_of(page_of(parts)), sample_catalog(), ios(major)) else panic("no page")
  page.children.map(child => child.outline()).join(" ")
}

const first = `{"id":"first","component":"Label","properties":{"text":"1","size":1.50}}`
const last = `{"id":"last","component":"Label","properties":{"text":"2"}}`
const map = `{"id":"map","component":"Map"}`

test "a property is sent only to the releases that know it" {
  expect sent(2, [first]) == `Label#first(text="1" size=1.50)`
  expect sent(1, [first]) == `Label#first(text="1")`
}

test "a part with no fallback is left out, and the others keep their order" {
  expect sent(3, [last, map, first])
    == `Label#last(text="2") Map#map Label#first(text="1" size=1.50)`
  expect sent(1, [last, map, first]) == `Label#last(text="2") Label#first(text="1")`
}

test "a fallback puts the children in its slot" {
  card =
    `{"id":"card","component":"Card","properties":{"title":"T"},"children":[` + "{map},{last}]}"
  expect sent(3, [card]) == `Card#card(title="T")[Map#map Label#last(text="2")]`
  expect sent(2, [card]) == `Column#card[Label(text="T") Label#last(text="2")]`
}

test "fallbacks are followed as far as each release needs" {
  offer = `{"id":"offer","component":"Offer","properties":{"price":"5","glows":true}}`
  expect sent(4, [offer]) == `Offer#offer(price="5" glows=true)`
  expect sent(3, [offer]) == `Card#offer(title="Offer" size=20)[Label(text="5")]`
  expect sent(2, [offer]) == `Column#offer[Label(text="Offer" size=20) Label(text="5")]`
  expect sent(1, [offer]) == `Column#offer[Label(text="Offer") Label(text="5")]`
}

test "the first fallback that can be drawn is used, even if it has no place for the children" {
  teaser = `{"id":"t","component":"Teaser","properties":{"place":"Oslo"},"children":[` + "{last}]}"
  expect sent(3, [teaser]) == `Map#t`
  expect sent(2, [teaser]) == `Label#t(text="Update to see this")`
}

test "there's nothing to send if the root can't be drawn" {
  expect for_release(screen_of(page_of([])), sample_catalog(), ios(0)) is none
}

// The oldest release that can be sent a screen with this part.
fn oldest_release(part: Str) -> Int? {
  (screen, samples) = (screen_of(page_of([part])), sample_catalog())
  [1, 2, 3, 4].first_where(major => for_release(screen, samples, ios(major)) is not none)
}

test "an essential part has to be drawn, with its required properties" {
  expect oldest_release(`{"id":"a","component":"Map","essential":true}`) == 3
  expect oldest_release(
    `{"id":"a","component":"Offer","properties":{"price":"5","glows":true},"essential":true}`
  ) == 1
  expect oldest_release(
    `{"id":"a","component":"Teaser","properties":{"place":"Oslo"},"essential":true}`
  ) == 4
}

test "an essential property has to get through every fallback" {
  card = `{"id":"a","component":"Card","properties":{"title":"T","size":9},`
  expect oldest_release(card + `"essential_properties":["size"]}`) == 2
  offer = `{"id":"a","component":"Offer","properties":{"price":"5","glows":true},`
  expect oldest_release(offer + `"essential_properties":["glows"]}`) == 4
}

test "an essential part needs all of the parts around it to keep their children" {
  inside = `"children":[{"id":"b","component":"Column","children":[{"id":"c","component":"Column","essential":true}]}]}`
  expect oldest_release(`{"id":"a","component":"Card","properties":{"title":"T"},` + inside) == 1
  expect oldest_release(`{"id":"a","component":"Teaser","properties":{"place":"Oslo"},` + inside)
    == 4
}

// Adds fields to a part's JSON.
fn with_fields(part: Str, fields: Str) -> Text { part[..part.size - 1] + "," + fields + "}" }

fn with_alternatives(part: Str, alternatives: [Str]) -> Text {
  with_fields(part, `"alternatives":[` + alternatives.join(",") + "]")
}

test "a release that can't draw a part gets the first alternative with all of its values" {
  part = with_alternatives(map, [first, last])
  expect sent(3, [part]) == `Map#map`
  expect sent(2, [part]) == `Label#first(text="1" size=1.50)`
  expect sent(1, [part]) == `Label#last(text="2")`
  expect sent(1, [with_alternatives(map, [first])]) == ""
}

test "an alternative may arrive by fallbacks, but never without one of its parts" {
  card = `{"id":"card","component":"Card","properties":{"title":"T"},"children":[` + "{first}]}"
  expect sent(2, [with_alternatives(map, [card])])
    == `Column#card[Label(text="T") Label#first(text="1" size=1.50)]`
  expect sent(1, [with_alternatives(map, [card])]) == ""
}

const oslo = `{"id":"t","component":"Teaser","properties":{"place":"Oslo"}}`

test "a part is rebuilt by its fallback, unless that loses something essential" {
  expect sent(3, [with_alternatives(oslo, [last])]) == `Map#t`
  expect sent(3, [with_alternatives(with_fields(oslo, `"essential":true`), [last])])
    == `Label#last(text="2")`
}

test "an alternative has to place the essential parts inside its original" {
  part = with_fields(oslo, `"children":[` + "{map},{with_fields(last, `"essential":true`)}]")
  empty = `{"id":"empty","component":"Column"}`
  list = `{"id":"list","component":"Column","children":["children",` + "{first}]}"
  expect sent(2, [with_alternatives(part, [empty, list])])
    == `Column#list[Label#last(text="2") Label#first(text="1" size=1.50)]`
  expect oldest_release(with_alternatives(part, [empty])) == 4
}

test "an alternative never stands in for an essential part inside its original" {
  part = with_fields(oslo, `"children":[` + with_fields(map, `"essential":true`) + "]")
  list = `{"id":"list","component":"Column","children":["children"]}`
  expect oldest_release(with_alternatives(part, [list])) == 3
}
