// Why filling in a plan's recipes gives the trees in tree.stet. Only claims use this.
import ./catalog { Catalog }
import ./component { Name }
import ./fallback { Child, Piece, Source }
import ./known { App }
import ./tree { Content, Setting, Tree, component_tree, passed_on, piece_tree, value_of }

pub spec fn filled(recipe: Piece, given: Content) -> Tree {
  Tree {
    id: none,
    component: recipe.component,
    content: filled_content(recipe.properties, recipe.children, given),
  }
}

pub spec fn filled_content(
  sources: Map<Name, Source>,
  children: [Child],
  given: Content,
) -> Content {
  Content {
    settings: passed_on(sources.entry_list(), given.settings),
    children: filled_children(children, given),
  }
}

pub spec fn filled_children(children: [Child], given: Content) -> [Tree] {
  children.flat_map(child => if child is :piece(inner) {
    [filled(inner, given)]
  } else {
    given.children
  })
}

pub spec fn slots_in(children: [Child]) -> Int {
  claim result >= 0

  children.sum(child => if child is :piece(inner) { slots_in(inner.children) } else { 1 })
}

pub spec fn places_children_once(catalog: Catalog) -> Bool {
  every _, component in catalog.components {
    every fallback in component.fallbacks { slots_in(fallback.children) <= 1 }
  }
}

pub spec fn builds_component(app: App, recipe: Piece, name: Name) -> Bool {
  (slots_in(recipe.children) <= 1 or not places_children_once(app.catalog))
    and every given: Content {
      identical(filled(recipe, given), component_tree(app, name, given))
    }
}

pub spec fn builds_piece(app: App, recipe: Piece, piece: Piece) -> Bool {
  (slots_in(recipe.children) <= slots_in(piece.children) or not places_children_once(app.catalog))
    and every given: Content {
      identical(filled(recipe, given), piece_tree(app, piece, given))
    }
}

pub spec fn all_build(app: App, recipes: Map<Name, Piece>) -> Bool {
  every name, recipe in recipes { builds_component(app, recipe, name) }
}

// What's passed on under a name is what that name's source gives.
pub proof fn passes_by_name(sources: Map<Name, Source>, given: [Setting], name: Name) {
  claim identical(
    map_get(passed_on(sources.entry_list(), given), name),
    if sources.get(name) is some(source) { value_of(source, given) } else { none },
  )
}

// Whether `direct` passes on in one step what `sources` and then `own` do in two.
pub spec fn passes_the_same(
  direct: [MapEntry<Name, Source>],
  own: [MapEntry<Name, Source>],
  sources: Map<Name, Source>,
  given: Content,
) -> Bool {
  identical(
    passed_on(direct, given.settings),
    passed_on(own, passed_on(sources.entry_list(), given.settings)),
  )
}

pub proof fn passes_one_more(
  direct: [MapEntry<Name, Source>],
  own: [MapEntry<Name, Source>],
  key: Name,
  source: Source,
  sources: Map<Name, Source>,
  given: Content,
) {
  require passes_the_same(direct, own, sources, given)

  spec replacement = if source is :from(origin) { sources.get(origin) } else { some(source) }
  spec longer = if replacement is some(value) { direct + [MapEntry { key, value }] } else { direct }
  claim passes_the_same(longer, own + [MapEntry { key, value: source }], sources, given)

  if source is :from(origin) { passes_by_name(sources, given.settings, origin) }
}
