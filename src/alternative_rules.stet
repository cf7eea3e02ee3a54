// What it means for a release to get a part's alternative. Only claims use this, and it calls none
// of the code that they're about.
import ./alternative { Alternative, Item }
import ./component { Name }
import ./drawing { draws, keeps_children, shows }
import ./essentials { contains_essential, is_essential, keeps_essentials, keeps_vital_properties }
import ./fit { fits }
import ./known { App }
import ./order { node_ids }
import ./rewrite { Node }
import ./screen { Part }

// The alternative that takes the part's place, if one does. None does if an essential part inside
// is lost whatever is around it.
pub spec fn replacement(app: App, part: Part) -> Alternative? {
  claim if result is some(chosen) {
    stands_in(app, part, chosen) and any it in part.alternatives() { identical(it, chosen) }
  }

  if is_enough(app, part) or any child in part.children { not keeps_essentials(app, child) } {
    return none
  }

  first_standing_in(app, part)
}

pub spec fn first_standing_in(app: App, part: Part) -> Alternative? {
  part.alternatives()[try part.alternatives().find_where(it => stands_in(app, part, it))]
}

// Whether the release gets anything in the part's place.
pub spec fn is_drawn(app: App, part: Part) -> Bool {
  draws(app, part.component) or replacement(app, part) is not none
}

// Whether the part or one of its alternatives does all that's asked of that one place in the
// screen.
pub spec fn is_served(app: App, part: Part) -> Bool {
  is_enough(app, part) or any it in part.alternatives() { stands_in(app, part, it) }
}

// Whether the part itself is drawn, with its vital values and a place for any essential part
// inside.
pub spec fn is_enough(app: App, part: Part) -> Bool {
  draws(app, part.component)
    and (not is_essential(part) or keeps_vital_properties(app, part))
    and (not contains_essential(part) or keeps_children(app, part.component))
}

// Whether the release can draw the part itself, and keep all that's essential in it.
pub spec fn can_have(app: App, part: Part) -> Bool {
  is_enough(app, part) and every child in part.children { keeps_essentials(app, child) }
}

// Whether `wanted` is the part or one inside it, and the tree has an alternative of it.
pub spec fn is_replaced_in(part: Part, wanted: Part, sent: Node) -> Bool {
  claim if result { has_alternatives(part) }

  (identical(part, wanted) and any it in part.alternatives() { node_ids(sent).has(it.id) })
    or any child in part.children { is_replaced_in(child, wanted, sent) }
}

// Whether the tree has no alternative of a part that the release can have.
pub spec fn replaces_only_if_needed(app: App, root: Part, sent: Node) -> Bool {
  every part: Part {
    if is_replaced_in(root, part, sent) { not can_have(app, part) }
  }
}

pub spec fn stands_in(app: App, original: Part, alternative: Alternative) -> Bool {
  arrives_whole(app, alternative)
    and (not contains_essential(original) or places_children(app, alternative))
}

// Whether each of the alternative's own parts arrives, with every value that the designer gave it.
pub spec fn arrives_whole(app: App, part: Alternative) -> Bool {
  draws(app, part.component)
    and (every name, _ in part.properties { shows(app, part.component, name) })
    and every child in part.children {
      child is not :part(inner)
        or (keeps_children(app, part.component) and arrives_whole(app, inner))
    }
}

// Whether it has a marker, and what's put there reaches the app.
pub spec fn places_children(app: App, part: Alternative) -> Bool {
  claim if result { markers_in(part.children) > 0 }

  keeps_children(app, part.component)
    and any child in part.children { child is not :part(inner) or places_children(app, inner) }
}

pub spec fn markers_in(children: [Item]) -> Int {
  claim result >= 0

  children.sum(child => if child is :part(inner) { markers_in(inner.children) } else { 1 })
}

// Whether no alternative, of this part or of one inside it, repeats the children.
pub spec fn marks_children_once(part: Part) -> Bool {
  (every it in part.alternatives() { markers_in(it.children) <= 1 })
    and every child in part.children { marks_children_once(child) }
}

pub spec fn has_alternatives(part: Part) -> Bool {
  part.alternatives().size > 0 or any child in part.children { has_alternatives(child) }
}

// Whether any of the alternative's own parts is of this component.
pub spec fn mentions(part: Alternative, name: Name) -> Bool {
  part.component == name
    or any child in part.children { child is :part(inner) and mentions(inner, name) }
}

// An app that's new enough for all that I put in a part never gets anything else in its place.
pub proof fn known_part_is_never_replaced(app: App, part: Part) {
  require fits(part, app.catalog), app.knows_component(part.component)
  require every name, _ in part.properties { app.knows_property(part.component, name) }
  claim replacement(app, part) is none
}
