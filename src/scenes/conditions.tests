// ETags, and changes that are made on condition.
import tasks
import server/scenarios { Reply, TestClient, anonymous }
import ../bodies {
  bold_label, known_from, label_of, part_of, properties_field, property_known_from, screen_body,
}
import ./calls { crash_and_restart, designer, engineer, is_refused, manager, put_screen }
import ./worlds { with_basics }

fn if_new(by: TestClient) -> TestClient { by.with_header("if-none-match", "*") }
fn if_still(by: TestClient, tag: Str) -> TestClient { by.with_header("if-match", tag) }
fn tag_of(reply: Reply) -> Text { reply.header("etag") }
fn is_unmet(reply: Reply) -> Bool { is_refused(reply, 412, "precondition_failed") }

fn screen_saying(text: Str) -> Text { screen_body(label_of("hi", text: text)) }

test "a designer can save on condition that a colleague hasn't" with scenarios {
  with_basics(["1.0", "2.0"], () => {
    path = "/screens/hi"
    created = if_new(designer()).put(path, screen_saying("Hi"))
    expect created.status() == 201
    expect is_unmet(if_new(designer()).put(path, screen_saying("Hello")))

    first = tag_of(created)
    expect tag_of(designer().get(path)) == first
    expect designer().put("/screens/other", screen_saying("Bye")).status() == 201
    expect tag_of(designer().get(path)) == first
    crash_and_restart()
    expect tag_of(designer().get(path)) == first

    changed = if_still(designer(), first).put(path, screen_saying("Hello"))
    second = tag_of(changed)
    expect changed.status() == 200 and second != first
    expect is_unmet(if_still(designer(), first).put(path, screen_saying("Hey")))
    expect is_unmet(if_still(designer(), first).delete(path))
    expect if_still(engineer(), first).put(path, screen_saying("Hey")).status() == 403
    expect designer().get(path).body == changed.body

    expect if_still(designer(), second).delete(path).status() == 204
    for tag in [second, "*"] {
      expect is_unmet(if_still(designer(), tag).put(path, screen_saying("Hey")))
      expect if_still(designer(), tag).delete(path).status() == 404
    }
  })
}

test "of eight engineers who change what they all read, only one is saved" with scenarios {
  with_basics(["1.0", "2.0"], () => {
    path = "/components/Label"
    replies = simulate(only: [], () => {
      seen = tasks.map_index(8, _ => engineer().get(path))
      tasks.map_index(8, i => {
        if_still(engineer(), tag_of(seen[i])).put(path, seen[i].body.replace("2.0.0", "3.{i}"))
      })
    })

    [saved] =
      replies.filter(it => not is_unmet(it)) else panic("not just one got past its condition")
    shown = engineer().get(path)
    expect saved.status() == 200 and shown.body == saved.body and tag_of(shown) == tag_of(saved)

    column = engineer().get("/components/Column").body
    expect is_unmet(if_new(engineer()).put("/components/Column", column))
  })
}

test "a condition is checked before the rules on a change, and a repeat gets the first reply"
    with scenarios {
  with_basics(["1.0", "2.0"], () => {
    once = if_new(designer()).with_header("idempotency-key", "first-save-of-hi")
    replies = List.filled_by(2, _ => once.put("/screens/hi", screen_saying("Hi")))
    expect replies.all(it => it.status() == 201 and tag_of(it) == tag_of(replies[0]))

    unregistered = screen_saying("Hi").replace("Label", "Video")
    expect is_unmet(if_new(designer()).put("/screens/hi", unregistered))
    expect if_still(designer(), "*").put("/screens/hi", unregistered).status() == 422
    expect is_unmet(if_new(engineer()).delete("/components/Label"))
    expect if_still(engineer(), "*").delete("/components/Label").status() == 409

    // A tag that's mangled mustn't be taken for no condition.
    for tag in [",", tag_of(replies[0]).replace(`"`, ""), `"`] {
      expect is_unmet(if_still(designer(), tag).delete("/screens/hi"))
    }
  })
}

test "a body's form is checked before a condition, and If-None-Match may list tags" with scenarios {
  with_basics(["1.0", "2.0"], () => {
    path = "/screens/hi"
    first = tag_of(put_screen("hi", bold_label))
    expect if_still(designer(), `"other"`).put(path, "\{}").status() == 400

    bye = screen_body(bold_label.replace("Hi", "Bye"))
    expect is_unmet(designer().with_header("if-none-match", `"other", ` + first).put(path, bye))
    changed = designer().with_header("if-none-match", `"other"`).put(path, bye)
    expect changed.status() == 200 and tag_of(changed) != first
    expect tag_of(put_screen("hi", bold_label)) == first
  })
}

test "conditions are ignored by reads and by releases, and so are dates" with scenarios {
  with_basics(["1.0", "2.0"], () => {
    dated = designer().with_header("if-unmodified-since", "Thu, 07 Jan 2027 00:00:00 GMT")
    tag = tag_of(dated.put("/screens/hi", screen_saying("Hi")))
    expect designer().with_header("if-none-match", tag).get("/screens/hi").status() == 200

    sent = if_new(anonymous()).get("/apps/ios/1.0/screens/hi")
    expect sent.status() == 200 and not sent.contains("etag")
    expect if_new(manager()).put("/releases/ios/1.0", `{"supported":true,"customers":1}`).status()
      == 200
    expect if_still(manager(), tag).delete("/releases/ios/1.0").status() == 204
  })
}

// One of three bodies for a record. The first two differ only in the order of their properties.
type Wording = Int where 0 <= it <= 2

fn worded(path: Str, wording: Wording) -> Text {
  if path.starts_with("/screens/") {
    values = [`"text":"Hi","bold":true`, `"bold":true,"text":"Hi"`, `"text":"Bye"`][wording]
    return screen_body(part_of("hi", "Label", [properties_field([values])]))
  }

  names = [("a", "b"), ("b", "a"), ("a", "c")][wording]
  properties = [names.0, names.1].map(name => property_known_from("2.0", name))
  known_from("1.0", [properties_field(properties)])
}

type Condition = always | is_new | exists | is_either(Wording, Wording) | is_weakly(Wording)

// Leaves the record with this wording, or deletes it if that's none.
data Attempt { condition: Condition, wanted: Wording? }

// `tags` has the tag of each wording.
fn Attempt.send(self, by: TestClient, path: Str, tags: [Text]) -> Reply {
  sender = match @condition {
    :always => by
    :is_new => if_new(by)
    :exists => if_still(by, "*")
    :is_either(one, other) => if_still(by, "{tags[one]}, {tags[other]}")
    :is_weakly(wording) => if_still(by, "W/{tags[wording]}")
  }

  if @wanted is some(wording) {
    sender.put(path, worded(path, wording))
  } else {
    sender.delete(path)
  }
}

// The status that it should get, and what should then be stored.
fn Attempt.outcome(self, stored: Wording?) -> (Int, Wording?) {
  is_met = match @condition {
    :always => true
    :is_new => stored is none
    :exists => stored is not none
    :is_either(one, other) => stored == one or stored == other
    :is_weakly(_) => false
  }

  if stored is none and @wanted is none { return (404, none) }
  if not is_met { return (412, stored) }
  (if @wanted is none { 204 } else if stored is none { 201 } else { 200 }, @wanted)
}

// The statuses of the two if they're made in this order, and what's then stored.
fn in_turn(first: Attempt, second: Attempt, stored: Wording?) -> (Int, Int, Wording?) {
  (status, between) = first.outcome(stored)
  (next_status, after) = second.outcome(between)
  (status, next_status, after)
}

type Races = List<(Attempt, Attempt)> where it.size <= 8

test "of any two changes at once, each is made just if the record then meets its condition" (
  is_screen: Bool,
  races: Races,
) with scenarios {
  set_time_limit(120s)
  (by, path) = if is_screen { (designer(), "/screens/hi") } else { (engineer(), "/components/Pin") }
  with_basics(["1.0", "2.0"], () => {
    saved = List.filled_by(3, wording => by.put(path, worded(path, wording)))
    tags = saved.map(it => tag_of(it))
    expect Set.of(tags).size == 3

    var stored: Wording? = 2
    for (one, other) in races {
      replies = tasks.map_index(2, i => [one, other][i].send(by, path, tags))
      shown = by.get(path)
      now: Wording? = if shown.status() == 404 {
        none
      } else {
        saved.find_where(it => it.body == shown.body)
      }

      expect if now is some(wording) {
        tag_of(shown) == tags[wording]
      } else {
        shown.status() == 404
      }

      statuses = replies.map(it => it.status())
      expect in_turn(one, other, stored) == (statuses[0], statuses[1], now)
        or in_turn(other, one, stored) == (statuses[1], statuses[0], now)
      stored = now
    }

    crash_and_restart()
    if stored is some(wording) {
      expect tag_of(by.get(path)) == tags[wording]
    } else {
      expect by.get(path).status() == 404
    }
  })
}
