// Recording, listing and deleting releases.
import server/scenarios { anonymous }
import ../main { with_server }
import ./calls { crash_and_restart, designer, engineer, manager, put_release }

test "releases are listed in order of version, and survive a crash" with scenarios {
  with_server(() => {
    expect put_release("ios/4.10").status() == 201
    expect put_release("ios/4.9").status() == 201
    expect put_release("ios/4.9.0", supported: false, customers: 7).status() == 200
    expect put_release("ios/5").status() == 201
    expect manager().delete("/releases/ios/5").status() == 204
    expect manager().delete("/releases/ios/5").status() == 404

    crash_and_restart()
    listed = designer().get("/releases")
    expect listed.int_at("releases.size") == 2
    expect listed.json_at("releases.0")
      == `{"platform":"ios","version":"4.9.0","supported":false,"customers":7}`
    expect listed.text_at("releases.1.version") == "4.10.0"
  })
}

test "only a manager records a release, and only a well-formed one" with scenarios {
  with_server(() => {
    body = `{"supported":true,"customers":1}`
    expect anonymous().put("/releases/ios/1", body).status() == 401
    expect designer().put("/releases/ios/1", body).status() == 403
    expect engineer().put("/releases/ios/1", body).status() == 403
    expect put_release("palm/1").status() == 404
    expect put_release("ios/one").status() == 404
    expect put_release("ios/1", customers: -1).status() == 400
  })
}
