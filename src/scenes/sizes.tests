// The limits on a record's size in bytes, and sending a large one back as it's shown.
import server/scenarios { Reply }
import ../bodies {
  children_field, fallbacks_field, known_from, known_nowhere, label_of, page_of, part_of, piece_of,
  properties_field, screen_body, unlisted_property,
}
import ./calls { check_sent_back, designer, engineer, is_refused, put_largest, put_screen }
import ./worlds { register, with_basics }

// Publishes a Column of 499 Labels, each with this many letters.
fn put_terms(letters: Int) -> Reply {
  labels = List.filled_by(499, number => label_of("p{number}", text: "x".repeat(letters)))
  put_screen("terms", page_of(labels))
}

test "a large screen can be previewed and saved as it's shown" with scenarios {
  with_basics(["1.0", "3.0"], () => {
    expect put_terms(letters: 190).status() == 201
    check_sent_back(designer(), "/screens/terms")
  })
}

test "a large component can be saved as it's shown" with scenarios {
  with_basics(["1.0", "3.0"], () => {
    fallback = piece_of("Column", [children_field(List.filled(199, piece_of("Column")))])
    register([("Grid", known_from("3.0", [fallbacks_field(List.filled(4, fallback))]))])
    check_sent_back(engineer(), "/components/Grid")
  })
}

test "a screen that's too large isn't saved" with scenarios {
  with_basics(["1.0", "3.0"], () => {
    expect is_refused(put_terms(letters: 2_000), 413, "too_large")
    expect designer().get("/screens/terms").status() == 404
  })
}

type ColumnCount = Int where 0 <= it <= 498

test "the largest screen of any shape can be sent back, and 128 KiB is never too large" (
  columns: ColumnCount,
  letter: Char,
) with scenarios {
  set_time_limit(120s)
  empty = List.filled_by(columns, i => part_of("p{i}", "Column"))
  with_basics(["1.0", "3.0"], () => {
    refused_size = put_largest(designer(), "/screens/home", 300_000, letters => {
      screen_body(page_of(empty + [label_of("text", text: "{letter}".repeat(letters))]))
    })

    expect refused_size > 128 * 1024
    check_sent_back(designer(), "/screens/home")
  })
}

// With fewer Labels in each fallback, a component couldn't be made too large.
type LabelCount = Int where 30 <= it <= 99
type PropertyCount = Int where 0 <= it <= 32

// Has four fallbacks, each of as many Columns as fit beside its Labels, which share the letters.
fn padded_component(labels: Int, properties: Int, letters: Int) -> Text {
  fallbacks = List.filled_by(4, fallback => {
    pieces = List.filled_by(labels, label => {
      text = "x".repeat((letters + fallback * labels + label) / (4 * labels))
      piece_of("Label", [`"properties":{"text":{"value":"` + text + `"}}`])
    }) + List.filled(199 - 2 * labels, piece_of("Column"))

    piece_of("Column", [children_field(pieces)])
  })

  listed = List.filled_by(properties, number => unlisted_property("p{number}", "text"))
  known_nowhere([properties_field(listed), fallbacks_field(fallbacks)])
}

test "the largest component of any shape can be sent back, and 32 KiB is never too large" (
  labels: LabelCount,
  properties: PropertyCount,
) with scenarios {
  set_time_limit(120s)
  with_basics(["1.0", "3.0"], () => {
    refused_size = put_largest(engineer(), "/components/Grid", 4 * labels * 256, letters => {
      padded_component(labels, properties, letters)
    })

    expect refused_size > 32 * 1024
    check_sent_back(engineer(), "/components/Grid")
  })
}
