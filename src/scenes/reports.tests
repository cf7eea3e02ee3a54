// The reports of what customers would lose.
import json
import server/scenarios { anonymous }
import ../bodies { bold_label, essential_map, page_of }
import ../release { RecordedRelease }
import ./calls { designer, manager, preview, put_release, put_screen }
import ./worlds { with_basics, with_samples }

test "a manager sees what each group would lose, and a designer sees it before publishing"
    with scenarios {
  with_samples([], () => {
    expect put_release("ios/1", supported: false, customers: 5).status() == 201
    expect put_release("ios/2", supported: false, customers: 10).status() == 201
    expect put_release("ios/3", customers: 900).status() == 201

    previewed = preview(page_of([essential_map]))
    expect designer().get("/screens").int_at("screens.size") == 0
    expect preview(page_of([essential_map, essential_map])).status() == 422

    expect put_screen("home", page_of([essential_map])).status() == 201
    report = manager().get("/screens/home/losses")
    expect report.body == previewed.body
    expect report.int_at("groups.size") == 2 and report.int_at("groups.1.customers") == 15
    expect report.json_at("groups.0.losses.dropped_parts") == "[]"
    expect report.json_at("groups.1.losses.dropped_parts") == `["map"]`
    expect anonymous().get("/screens/home/losses").status() == 401
  })
}

test "a manager pages through what one release loses on each screen" with scenarios {
  with_samples([], () => {
    expect put_release("ios/1", supported: false).status() == 201
    expect put_screen("a", page_of([])).status() == 201
    expect put_screen("b", page_of([essential_map])).status() == 201

    first = manager().get("/releases/ios/1/losses?limit=1")
    expect first.text_at("screens.0.screen") == "a"
    second = manager().get("/releases/ios/1/losses?from={first.text_at("next")}")
    expect second.json_at("screens.0.losses.dropped_parts") == `["map"]`
    expect second.json_at("next") == "null"
    expect manager().get("/releases/ios/9/losses").status() == 404
  })
}

fn release_names(listed: Str) -> List<Text> {
  json.decode<List<RecordedRelease>>(listed).map(it => "{it.release()}")
}

test "releases are in order of platform and then version, in the list and in a group"
    with scenarios {
  with_basics(["1.0", "2.0"], () => {
    expect put_release("android/1.0").status() == 201
    expect put_screen("hi", bold_label).status() == 201
    expect release_names(manager().get("/releases").json_at("releases"))
      == ["android 1.0.0", "ios 1.0.0", "ios 2.0.0"]

    report = manager().get("/screens/hi/losses")
    expect report.int_at("groups.size") == 2 and report.int_at("groups.0.customers") == 180_000
    expect release_names(report.json_at("groups.0.releases")) == ["android 1.0.0", "ios 1.0.0"]
    expect release_names(report.json_at("groups.1.releases")) == ["ios 2.0.0"]
  })
}

test "a page of a release's report has 1 to 200 screens" with scenarios {
  with_basics(["1.0", "2.0"], () => {
    expect put_screen("hi", bold_label).status() == 201
    for (limit, status) in [(0, 400), (1, 200), (200, 200), (201, 400)] {
      expect manager().get("/releases/ios/1.0/losses?limit={limit}").status() == status
    }
  })
}
