// What it means for parts to keep their order. Only claims use this.
import ./alternative { Alternative, Item }
import ./alternative_rules { markers_in, marks_children_once, replacement }
import ./component { Name }
import ./known { App }
import ./rewrite { Node }
import ./screen { Part }

// Every id that's written in the part, with those of all its alternatives.
pub spec fn part_ids(part: Part) -> [Name] {
  [part.id] + ids_of_alternatives(part.alternatives()) + ids_of_parts(part.children)
}

pub spec fn ids_of_parts(parts: [Part]) -> [Name] { parts.flat_map(part => part_ids(part)) }

pub spec fn ids_of_alternatives(alternatives: [Alternative]) -> [Name] {
  alternatives.flat_map(it => own_ids(it))
}

pub spec fn own_ids(part: Alternative) -> [Name] { [part.id] + ids_of_items(part.children) }

pub spec fn ids_of_items(items: [Item]) -> [Name] {
  items.flat_map(item => if item is :part(inner) { own_ids(inner) } else { [] })
}

// The ids in reading order, in which a parent comes before its children. A part that's replaced has
// its one alternative's instead, with its children's at the marker.
pub spec fn reading_of(app: App, part: Part) -> [Name] {
  inside = Reading { ids: reading_among(app, part.children) }
  if replacement(app, part) is some(chosen) { return reading_around(chosen, inside) }
  [part.id] + inside.ids
}

pub spec data Reading { ids: List<Name> }

pub spec fn reading_among(app: App, parts: [Part]) -> [Name] {
  parts.flat_map(part => reading_of(app, part))
}

pub spec fn reading_around(part: Alternative, inside: Reading) -> [Name] {
  [part.id] + items_around(part.children, inside)
}

pub spec fn items_around(items: [Item], inside: Reading) -> [Name] {
  items.flat_map(item => item_around(item, inside))
}

pub spec fn item_around(item: Item, inside: Reading) -> [Name] {
  if item is :part(inner) { reading_around(inner, inside) } else { inside.ids }
}

pub spec fn node_ids(node: Node) -> [Name] {
  if node.id is some(id) { [id] + ids_of_nodes(node.children) } else { ids_of_nodes(node.children) }
}

pub spec fn ids_of_nodes(nodes: [Node]) -> [Name] { nodes.flat_map(node => node_ids(node)) }

// Whether `kept` is what's left after crossing out some of `whole`.
pub spec fn is_subsequence(kept: [Name], whole: [Name]) -> Bool {
  if kept.size == 0 { return true }
  if whole.size == 0 { return false }
  rest = whole[..whole.size - 1]
  is_subsequence(kept, rest)
    or (kept[kept.size - 1] == whole[whole.size - 1]
      and is_subsequence(kept[..kept.size - 1], rest))
}

pub proof fn subsequences_join(kept: [Name], whole: [Name], more_kept: [Name], more: [Name]) {
  claim if is_subsequence(kept, whole) and is_subsequence(more_kept, more) {
    is_subsequence(kept + more_kept, whole + more)
  }

  if more.size > 0 and is_subsequence(more_kept, more) {
    rest = more[..more.size - 1]
    if is_subsequence(more_kept, rest) {
      subsequences_join(kept, whole, more_kept, rest)
    } else {
      subsequences_join(kept, whole, more_kept[..more_kept.size - 1], rest)
    }
  }
}

// If the ids so far are in order, and so are the next item's, then they are together.
pub proof fn follow(kept: [Name], items: [Item], more: [Name], next: Item) {
  claim every inside: Reading {
    if is_subsequence(kept, items_around(items, inside))
        and is_subsequence(more, item_around(next, inside)) {
      is_subsequence(kept + more, items_around(items + [next], inside))
    }
  } by {
    subsequences_join(kept, items_around(items, inside), more, item_around(next, inside))
  }
}

// An app is never sent an id more often than the designer wrote it, which on a stored screen is
// once.
pub proof fn nothing_is_repeated(app: App, part: Part, sent: [Name], id: Name) {
  require marks_children_once(part), is_subsequence(sent, reading_of(app, part))
  claim sent.count_of(id) <= part_ids(part).count_of(id)

  subsequence_has_no_more(sent, reading_of(app, part), id)
  reading_has_no_more(app, part, id)
}

proof fn subsequence_has_no_more(kept: [Name], whole: [Name], id: Name) {
  claim if is_subsequence(kept, whole) { kept.count_of(id) <= whole.count_of(id) }

  if kept.size > 0 and whole.size > 0 {
    subsequence_has_no_more(kept, whole[..whole.size - 1], id)
    subsequence_has_no_more(kept[..kept.size - 1], whole[..whole.size - 1], id)
  }
}

proof fn reading_has_no_more(app: App, part: Part, id: Name) {
  require marks_children_once(part)
  claim reading_of(app, part).count_of(id) <= part_ids(part).count_of(id)

  prove every child in part.children {
    reading_of(app, child).count_of(id) <= part_ids(child).count_of(id)
  } by {
    reading_has_no_more(app, child, id)
  }

  readings_have_no_more(app, part.children, id)

  if replacement(app, part) is some(chosen) {
    marker_adds_once(chosen, Reading { ids: reading_among(app, part.children) }, id)
    one_has_no_more(part.alternatives(), id)
  }
}

proof fn readings_have_no_more(app: App, parts: [Part], id: Name) {
  require every part in parts {
    reading_of(app, part).count_of(id) <= part_ids(part).count_of(id)
  }

  claim reading_among(app, parts).count_of(id) <= ids_of_parts(parts).count_of(id)

  if parts.size > 0 { readings_have_no_more(app, parts[..parts.size - 1], id) }
}

proof fn one_has_no_more(alternatives: [Alternative], id: Name) {
  claim every it in alternatives {
    own_ids(it).count_of(id) <= ids_of_alternatives(alternatives).count_of(id)
  }

  if alternatives.size > 0 { one_has_no_more(alternatives[..alternatives.size - 1], id) }
}

proof fn marker_adds_once(part: Alternative, inside: Reading, id: Name) {
  claim reading_around(part, inside).count_of(id)
    == own_ids(part).count_of(id) + markers_in(part.children) * inside.ids.count_of(id)

  prove every child in part.children {
    if child is :part(inner) {
      reading_around(inner, inside).count_of(id)
        == own_ids(inner).count_of(id) + markers_in(inner.children) * inside.ids.count_of(id)
    }
  } by {
    if child is :part(inner) { marker_adds_once(inner, inside, id) }
  }

  prove every n in 0..=part.children.size {
    items_around(part.children[..n], inside).count_of(id)
      == ids_of_items(part.children[..n]).count_of(id)
        + markers_in(part.children[..n]) * inside.ids.count_of(id)
  }
}
