// The limits on how far a component's fallbacks can grow.
import server/scenarios { Reply }
import ../bodies {
  children_field, fallbacks_field, known_from, marker, part_of, piece_of, properties_field,
  takes_children,
}
import ./calls { fetch, is_refused, put_component, put_screen }
import ./worlds { register, with_basics }

// Has `count` properties, from p0 on. Each has this JSON, with its own name in place of KEY.
fn numbered_properties_field(count: Int, value: Str) -> Text {
  properties_field(List.filled_by(count, i => (`"KEY":` + value).replace("KEY", "p{i}")))
}

// Registers versions of a component. Each passes all of its properties to the one before.
fn register_versions(name: Str, versions: Int, properties: Int) {
  own = numbered_properties_field(properties, `{"type":"text"}`)
  passed_on = numbered_properties_field(properties, `{"from":"KEY"}`)
  register([("{name}1", known_from("1", [own]))])
  for number in 2..=versions {
    fallbacks = fallbacks_field([piece_of("{name}{number - 1}", [passed_on])])
    register([("{name}{number}", known_from("{number}", [own, fallbacks]))])
  }
}

test "a component can have many versions, each of which falls back to the last" with scenarios {
  with_basics(["1.0", "2.0"], () => {
    register_versions("Card", versions: 30, properties: 20)
    values = numbered_properties_field(20, `"KEY"`)
    expect put_screen("home", part_of("card", "Card30", [values])).status() == 201
    expect fetch("ios/1.0", "home").json_at("root")
      == part_of("card", "Card1", [values, children_field([])])
  })
}

test "the limit of 200 pieces and properties measures the finished tree" with scenarios {
  with_basics(["1.0", "2.0"], () => {
    register_versions("Field", versions: 4, properties: 8)
    fields = List.filled(22, piece_of("Field4", [numbered_properties_field(8, `{"value":"x"}`)]))
    replies = List.filled_by(3, columns => {
      inside = children_field(fields + List.filled(columns, piece_of("Column")))
      form = known_from("5", [fallbacks_field([piece_of("Column", [inside])])])
      put_component("Form{columns}", form)
    })

    expect replies[0].status() == 201 and replies[1].status() == 201
    expect is_refused(replies[2], 422, "invalid")
  })
}

// This many pieces of one component, inside each other and around an empty Column.
fn around_column(component: Str, count: Int) -> Text {
  if count == 0 { return piece_of("Column") }
  piece_of(component, [children_field([around_column(component, count - 1)])])
}

fn put_deck(cards: Int) -> Reply {
  put_component("Deck", known_from("2.0", [fallbacks_field([around_column("Card", cards)])]))
}

test "the limit of 12 levels measures the finished tree" with scenarios {
  with_basics(["1.0", "2.0"], () => {
    rebuilt = piece_of("Column", [children_field([around_column("Column", 2), marker])])
    register([("Card", known_from("2.0", [takes_children, fallbacks_field([rebuilt])]))])
    expect put_deck(cards: 3).status() == 201
    expect put_deck(cards: 9).status() == 200
    expect is_refused(put_deck(cards: 10), 422, "invalid")
  })
}
