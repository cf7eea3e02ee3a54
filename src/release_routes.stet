// The routes by which release managers record releases.
import error
import json { Json }
import server/http { Request, Response, SignedIn }
import server/verbs { Verbs }
import ./access { Manager }
import ./essential_loss { recheck_cpu }
import ./refusal { Refusal }
import ./release { Platform, RecordedRelease, Release, Standing, Version }
import ./state { database }

pub fn add_routes(edit router: http.Router<Text>) {
  router.read("GET /releases", list)
  router.write("DELETE /releases/:platform/:version", delete)

  router.with(http.Options { cpu: recheck_cpu }, group => {
    // allow(mass-assignment): a manager sets every field of a release's standing.
    group.write("PUT /releases/:platform/:version", put)
  })
}

data ReleaseList is Json { releases: List<RecordedRelease> }

fn list(_: SignedIn<Text>, request: Request) -> ReleaseList {
  database.read(request, state => { ReleaseList { releases: state.all_releases() } })
}

fn put(
  manager: Manager,
  request: Request,
  platform: Platform,
  version: Version,
  standing: Standing,
) -> Response {
  release = Release { platform, version }
  database.write(request, manager.caller, (state, _) => {
    status: u16 = if state.releases.has(release.key()) { 200 } else { 201 }
    state.put_release(release, standing) catch Refusal(refused) { return refused.response() }
    http.json_of(status, RecordedRelease(release, standing))
  })
}

fn delete(manager: Manager, request: Request, platform: Platform, version: Version) -> Response {
  key = Release { platform, version }.key()
  database.write(request, manager.caller, (state, _) => {
    if not state.releases.has(key) { fail error.not_found() }
    state.releases.remove(key)
    http.empty(204)
  })
}
