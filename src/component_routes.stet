// The routes by which engineers register components.
import error
import json { Json }
import server/http { Request, Response, SignedIn }
import server/verbs { Verbs }
import ./access { Engineer }
import ./component { Component, Name, max_bytes }
import ./conditions
import ./essential_loss { recheck_cpu }
import ./refusal { Refusal }
import ./reply
import ./state { database }

// Deleting a component checks no screen, but it rewrites the whole catalog.
const deletion_cpu = 10s

pub fn add_routes(edit router: http.Router<Text>) {
  router.read("GET /components", list)
  router.read("GET /components/:name", show)

  router.with(http.Options { cpu: deletion_cpu }, group => {
    group.write("DELETE /components/:name", delete)
  })

  router.with(http.Options { max_body: max_bytes, cpu: recheck_cpu }, group => {
    // allow(mass-assignment): an engineer sets every field of a component.
    group.write("PUT /components/:name", put)
  })
}

data ComponentList is Json { components: List<Name> }

fn list(_: SignedIn<Text>, request: Request) -> ComponentList {
  database.read(request, state => {
    ComponentList { components: state.catalog.components.keys().sorted() }
  })
}

fn show(_: SignedIn<Text>, request: Request, name: Name) -> Response {
  component = database.read(request, state => copy error.found(state.catalog.components.get(name)))
  reply.record(200, component)
}

fn put(engineer: Engineer, request: Request, name: Name, component: Component) -> Response {
  database.write(request, engineer.caller, (state, _) => {
    conditions.check(request, state.catalog.components.get(name))
    status: u16 = if state.catalog.components.has(name) { 200 } else { 201 }
    state.put_component(name, component) catch Refusal(refused) { return refused.response() }
    reply.record(status, component)
  })
}

fn delete(engineer: Engineer, request: Request, name: Name) -> Response {
  database.write(request, engineer.caller, (state, _) => {
    if not state.catalog.components.has(name) { fail error.not_found() }
    conditions.check(request, state.catalog.components.get(name))
    state.remove_component(name) catch Refusal(refused) { return refused.response() }
    http.empty(204)
  })
}
