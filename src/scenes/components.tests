// Registering and deleting components, and the limits on one component.
import tasks
import server/scenarios
import ../bodies {
  alias_of, fallbacks_field, known_from, known_nowhere, piece_of, properties_field,
  unlisted_property,
}
import ../main { with_server }
import ./calls { crash_and_restart, designer, engineer, is_refused, manager, put_component }
import ./worlds { register, with_basics, with_samples }

test "a component is registered, replaced and removed, by engineers only" with scenarios {
  with_server(() => {
    properties = properties_field([unlisted_property("text", "text")])
    label = known_from("2", [properties])
    expect designer().put("/components/Label", label).status() == 403
    expect manager().put("/components/Label", label).status() == 403
    expect put_component("Label", known_nowhere([properties])).status() == 201
    expect put_component("Label", label).status() == 200

    crash_and_restart()
    expect designer().get("/components").json_at("components") == `["Label"]`
    expect designer().get("/components/Label").text_at("releases.ios.from") == "2.0.0"
    expect designer().delete("/components/Label").status() == 403
    expect engineer().delete("/components/Label").status() == 204
    expect designer().get("/components/Label").status() == 404
  })
}

test "a malformed component is refused" with scenarios {
  with_server(() => {
    for body in [
      `{}`,
      `{"releases":{"palm":{"from":"1"}}}`,
      `{"releases":{"ios":{"from":"2","before":"2.0"}}}`,
      `{"releases":{},"properties":{"a b":{"type":"text"}}}`,
      `{"releases":{},"properties":{"a":{"type":"color"}}}`,
      `{"releases":{},"properties":{"a":{"type":"text","required":true,"releases":{}}}}`,
    ] {
      expect put_component("Label", body).status() == 400
    }
  })
}

test "of two changes that would make a loop between them, only one is saved" with scenarios {
  with_server(() => {
    register([("A", known_nowhere()), ("B", known_nowhere())])
    pairs = [("A", "B"), ("B", "A")]
    replies = simulate(only: [], () => {
      tasks.map_index(2, i => put_component(pairs[i].0, alias_of(pairs[i].1)))
    })

    expect replies.count(reply => reply.status() == 200) == 1
    expect replies.any(reply => is_refused(reply, 409, "fallback_loop"))
  })
}

test "fallbacks survive a crash, and keep what they use from being removed" with scenarios {
  with_samples([], () => {
    offer = engineer().get("/components/Offer").body
    crash_and_restart()
    expect engineer().get("/components/Offer").body == offer
    expect is_refused(engineer().delete("/components/Card"), 409, "in_use")
  })
}

// A component's field at each of its limits, or past each by `excess`.
fn fields_at_limits(excess: Int) -> List<Text> {
  fixed_text = "é".repeat(128) + "x".repeat(excess)
  [
    properties_field(List.filled_by(32 + excess, i => unlisted_property("p{i}"))),
    fallbacks_field(List.filled(4 + excess, piece_of("Column"))),
    properties_field([unlisted_property("a".repeat(64 + excess))]),
    fallbacks_field([piece_of("Label", [`"properties":{"text":{"value":"` + fixed_text + `"}}`])]),
  ]
}

test "a component is accepted at each of its limits, and is malformed just past it" with scenarios {
  with_basics(["1.0", "2.0"], () => {
    for (excess, status) in [(1, 400), (0, 201)] {
      for at, field in fields_at_limits(excess) {
        expect put_component("New{at}", known_nowhere([field])).status() == status
      }
    }
  })
}
