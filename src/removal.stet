// Why removing a component that nothing uses needs no check of the screens. Only claims use this.
import ./alternative { Alternative }
import ./alternative_rules { arrives_whole, is_served, places_children }
import ./catalog { Catalog }
import ./component { Name }
import ./drawing {
  draws, draws_piece, first_drawn, highest_rank, keeps_children, piece_count, piece_keeps_children,
  piece_shows, rank, shows,
}
import ./essentials { can_be_sent, keeps_essentials }
import ./fallback { Piece }
import ./fit { alternative_fits, fits }
import ./known { App }
import ./release { Release }
import ./screen { Part, Screen }

pub spec fn is_within(smaller: Catalog, larger: Catalog) -> Bool {
  every name, component in smaller.components {
    identical(larger.components.get(name), some(component))
  }
}

pub proof fn changes_no_screen(screen: Screen, before: Catalog, after: Catalog) {
  claim every release: Release {
    if is_within(after, before)
        and fits(screen.root, after)
        and can_be_sent(App { catalog: before, release }, screen) {
      can_be_sent(App { catalog: after, release }, screen)
    }
  } by {
    if is_within(after, before) and fits(screen.root, after) {
      changes_no_part(
        App { catalog: before, release },
        App { catalog: after, release },
        screen.root,
      )
    }
  }
}

spec fn is_reduced(before: App, after: App) -> Bool {
  before.release == after.release and is_within(after.catalog, before.catalog)
}

proof fn changes_no_part(before: App, after: App, part: Part) {
  require is_reduced(before, after), fits(part, after.catalog)
  claim if is_served(before, part) { is_served(after, part) }
  claim if keeps_essentials(before, part) { keeps_essentials(after, part) }

  changes_no_component(before, after, part.component)
  prove every it in part.alternatives() { agree_on_alternative(before, after, it) } by {
    changes_no_alternative(before, after, it)
  }

  prove every child in part.children {
    if keeps_essentials(before, child) { keeps_essentials(after, child) }
  } by {
    changes_no_part(before, after, child)
  }
}

spec fn agree_on_alternative(before: App, after: App, part: Alternative) -> Bool {
  arrives_whole(before, part) == arrives_whole(after, part)
    and places_children(before, part) == places_children(after, part)
}

proof fn changes_no_alternative(before: App, after: App, part: Alternative) {
  require is_reduced(before, after), alternative_fits(part, after.catalog)
  claim agree_on_alternative(before, after, part)

  changes_no_component(before, after, part.component)
  prove every child in part.children {
    if child is :part(inner) { agree_on_alternative(before, after, inner) }
  } by {
    if child is :part(inner) { changes_no_alternative(before, after, inner) }
  }
}

spec fn agree_on_piece(before: App, after: App, piece: Piece) -> Bool {
  draws_piece(before, piece) == draws_piece(after, piece)
    and piece_keeps_children(before, piece) == piece_keeps_children(after, piece)
    and every property: Name {
      piece_shows(before, piece, property) == piece_shows(after, piece, property)
    }
}

proof fn changes_no_component(before: App, after: App, name: Name) {
  require is_reduced(before, after), after.catalog.components.has(name)
  decreases (rank(after, name), 0)
  claim draws(before, name) == draws(after, name)
  claim keeps_children(before, name) == keeps_children(after, name)
  claim every property: Name {
    shows(before, name, property) == shows(after, name, property)
  }

  fallbacks = after.catalog.components[name].fallbacks
  prove every fallback in fallbacks { agree_on_piece(before, after, fallback) } by {
    changes_no_piece(before, after, fallback)
  }

  prove identical(first_drawn(before, fallbacks), first_drawn(after, fallbacks))
}

proof fn changes_no_piece(before: App, after: App, piece: Piece) {
  require is_reduced(before, after),
    every used in piece.mentions() { after.catalog.components.has(used) }
  decreases (highest_rank(after, piece), piece_count(piece))
  claim agree_on_piece(before, after, piece)

  changes_no_component(before, after, piece.component)
  prove every child in piece.children {
    if child is :piece(inner) { agree_on_piece(before, after, inner) }
  } by {
    if child is :piece(inner) { changes_no_piece(before, after, inner) }
  }
}
