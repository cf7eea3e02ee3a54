// The route that installed apps call.
import error
import json { Json }
import server/http { Anyone, Request, Response }
import server/verbs { Verbs }
import ./component { Name }
import ./essentials { can_be_sent }
import ./fit
import ./hotfix
import ./known { App }
import ./release { Platform, Release, Version }
import ./reply
import ./rewrite { Node }
import ./state { State, database }
import ./tree { part_tree, tree_of }

pub fn add_routes(edit router: http.Router<Text>) {
  router.read("GET /apps/:platform/:version/screens/:name", fetch)
}

data Rewritten is Json { root: Node }

fn fetch(
  _: Anyone,
  request: Request,
  platform: Platform,
  version: Version,
  name: Name,
) -> Response {
  release = Release { platform, version }
  root = database.read(request, state => tree_for(state, release, name))
  reply.tree(200, Rewritten { root })
}

pub fn tree_for(state: State, release: Release, name: Name) -> Node {
  spec app = App { catalog: state.catalog, release }

  // A supported release is never refused a stored screen.
  claim if state.is_valid() and state.supports(release) and state.screens.row(name) is not none {
    succeeds
  }

  claim if state.is_recorded(release) {
    succeeds == (state.screens.row(name) is some(screen) and can_be_sent(app, screen))
  }

  claim if succeeds { app.knows_node(result) }
  claim if succeeds and state.is_valid() and state.is_recorded(release) {
    state.screens.row(name) is some(screen)
      and identical(tree_of(result), part_tree(app, screen.root))
  }

  // Any other release is served only as a hotfix of one that's recorded.
  claim if not state.is_recorded(release) {
    if hotfix.base_of(state, release) is some(base)
        and state.screens.row(name) is some(screen)
        and hotfix.for_hotfix(screen, state.catalog, release, base) is some(root) {
      succeeds and identical(result, root)
    } else {
      fails
    }
  }

  // A hotfix that knows all of its base's tree always gets a screen.
  claim if not state.is_recorded(release)
      and hotfix.base_of(state, release) is some(base)
      and state.screens.row(name) is some(screen)
      and rewrite.for_release(screen, state.catalog, base) is some(root)
      and app.knows_node(root) {
    succeeds
  }

  is_recorded = state.releases.has(release.key())
  base = if is_recorded { none } else { hotfix.base_of(state, release) }
  if not is_recorded and base is none {
    fail error.new(404, "this release isn't recorded", code: "unknown_release")
  }

  screen = error.found(state.screens.get(name))
  proof fit.fitting_marks_once(screen.root, state.catalog)
  root = match base {
    none => rewrite.for_release(screen, state.catalog, release)
    some(patched) => hotfix.for_hotfix(screen, state.catalog, release, patched)
  }

  root else fail error.new(410, "this release can't draw this screen", code: "update_required")
}
