// The routes by which designers publish screens.
import error
import json { Json }
import server/http { Request, Response, SignedIn }
import server/verbs { Verbs }
import ./access { Designer }
import ./component { Name }
import ./conditions
import ./refusal { Refusal }
import ./reply
import ./screen { Screen }
import ./state { database }

pub fn add_routes(edit router: http.Router<Text>) {
  router.read("GET /screens", list)
  router.read("GET /screens/:name", show)
  router.write("DELETE /screens/:name", delete)

  router.with(http.Options { max_body: screen.max_bytes }, group => {
    // allow(mass-assignment): a designer sets every field of a screen.
    group.write("PUT /screens/:name", put)
  })
}

data ScreenList is Json { screens: List<Text> }

fn list(_: SignedIn<Text>, request: Request) -> ScreenList {
  database.read(request, state => ScreenList { screens: state.screens.all().keys() })
}

fn show(_: SignedIn<Text>, request: Request, name: Name) -> Response {
  reply.record(200, database.read(request, state => error.found(state.screens.get(name))))
}

fn put(designer: Designer, request: Request, name: Name, screen: Screen) -> Response {
  database.write(request, designer.caller, (state, _) => {
    conditions.check(request, state.screens.get(name))
    status: u16 = if state.screens.has(name) { 200 } else { 201 }
    state.put_screen(name, screen) catch Refusal(refused) { return refused.response() }
    reply.record(status, screen)
  })
}

fn delete(designer: Designer, request: Request, name: Name) -> Response {
  database.write(request, designer.caller, (state, _) => {
    if not state.screens.has(name) { fail error.not_found() }
    conditions.check(request, state.screens.get(name))
    state.screens.remove(name)
    http.empty(204)
  })
}
