// The routes that show staff what customers would lose.
import error
import json { Json }
import server/http { Request, Response, SignedIn }
import server/verbs { Verbs }
import ./component { Name }
import ./coverage { Survey }
import ./losses { Group, Losses }
import ./refusal { Refusal }
import ./release { Platform, Release, Version }
import ./screen { Screen }
import ./state { database }

pub fn add_routes(edit router: http.Router<Text>) {
  router.read("GET /screens/:name/losses", of_screen)
  router.read("GET /releases/:platform/:version/losses", of_release)

  router.with(http.Options { max_body: screen.max_bytes }, group => {
    // allow(mass-assignment): a preview isn't saved.
    group.read("POST /previews", of_draft)
  })
}

data ScreenReport is Json { groups: List<Group> }

fn of_screen(_: SignedIn<Text>, request: Request, name: Name) -> ScreenReport {
  database.read(request, state => {
    stored = error.found(state.screens.get(name))
    ScreenReport { groups: losses.by_group(stored, state.catalog, state.all_releases()) }
  })
}

fn of_draft(_: SignedIn<Text>, request: Request, draft: Screen) -> Response {
  groups = database.read(request, state => {
    draft.check(state.catalog)
    losses.by_group(draft, state.catalog, state.all_releases())
  }) catch Refusal(refused) {
    return refused.response()
  }

  http.json_of(200, ScreenReport { groups })
}

data ScreenLosses is Json { screen: Text, losses: Losses }
data ReleaseReport { screens: List<ScreenLosses>, next: Text? }
ReleaseReport is Json { writes_null = true }

type PageSize = Int where 1 <= it <= 200
data Wanted is http.Query { from: Text = "", limit: PageSize = 50 }

fn of_release(
  _: SignedIn<Text>,
  request: Request,
  platform: Platform,
  version: Version,
  wanted: Wanted,
) -> ReleaseReport {
  release = Release { platform, version }
  database.read(request, state => {
    if not state.releases.has(release.key()) { fail error.not_found() }
    survey = Survey.of_all(state.catalog, [release])
    page = state.screens.all().page(wanted.from, wanted.limit, (name, stored) => {
      ScreenLosses { screen: name, losses: losses.for_release(stored, survey, release) }
    })

    ReleaseReport { screens: page.items, next: page.next }
  })
}
