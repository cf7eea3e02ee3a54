// What releases would lose of a screen.
import bitset { BitSet }
import json { Json }
import ./bulk_choice
import ./catalog { Catalog }
import ./component { Name }
import ./coverage { Survey, intersection }
import ./need { Need }
import ./release { RecordedRelease, Release }
import ./screen { Part, Screen }

pub data DroppedProperty { part: Name, property: Name }
pub data ReplacedPart { part: Name, by: Name }

pub data Losses is Json {
  // The release isn't sent the screen at all unless this is empty.
  essential: List<Text> = [],
  dropped_parts: List<Name> = [],
  // These parts are drawn by a fallback.
  rebuilt_parts: List<Name> = [],
  dropped_properties: List<DroppedProperty> = [],
  // An alternative reaches the app in place of each of these. They're in no other list.
  replaced_parts: List<ReplacedPart> = [],
}

// `survey` has to cover the release, and the screen's components.
pub fn for_release(screen: Screen, survey: Survey, release: Release) -> Losses {
  losses_at(risks_of(screen, survey), survey.position(release))
}

// The customers whose releases would all lose the same things.
pub data Group is Json { customers: Int, releases: List<RecordedRelease>, losses: Losses }

// The largest group comes first.
pub fn by_group(screen: Screen, catalog: Catalog, releases: [RecordedRelease]) -> List<Group> {
  survey = Survey(catalog, screen.components(), releases.map(it => it.release()))
  risks = risks_of(screen, survey)
  alike = releases.group_by(it => {
    at = survey.position(it.release())
    risks.map(risk => risk.releases.has(at))
  })

  var groups = alike.map((_, members) => Group {
    customers: members.sum(it => Int(it.customers)),
    releases: members,
    losses: losses_at(risks, survey.position(members[0].release())),
  })

  groups.sort_by(group => -group.customers)
  groups
}

// Names one essential loss, on a screen that some release in the survey can't be sent.
pub fn first_essential(screen: Screen, survey: Survey) -> (Release, Text) {
  for risk in risks_of(screen, survey) {
    if risk.loss is :essential(what) and risk.releases.first_from(0) is some(at) {
      return (survey.releases()[at], what)
    }
  }

  panic("a screen is refused, though no release loses anything essential")
}

type Loss =
  | essential(Text)
  | dropped_part(Name)
  | rebuilt_part(Name)
  | dropped_property(DroppedProperty)
  | replaced_part(ReplacedPart)

// Something that could be lost, and the positions in a survey of the releases that do lose it.
data Risk { loss: Loss, releases: BitSet }

fn losses_at(risks: [Risk], position: Size) -> Losses {
  var losses = Losses {}
  for risk in risks {
    if not risk.releases.has(position) { continue }
    match risk.loss {
      :essential(what) => losses.essential.push(what)
      :dropped_part(id) => losses.dropped_parts.push(id)
      :rebuilt_part(id) => losses.rebuilt_parts.push(id)
      :dropped_property(property) => losses.dropped_properties.push(property)
      :replaced_part(replaced) => losses.replaced_parts.push(replaced)
    }
  }

  losses
}

fn risks_of(screen: Screen, survey: Survey) -> List<Risk> {
  var replacements = Replacements()
  add_replacements(edit replacements, screen.root, survey)
  var risks = essential_risks(screen, replacements, survey)
  add_risks(edit risks, screen.root, survey.all_but(BitSet()), replacements, survey)
  risks
}

// For the id of each part that has alternatives, the releases that choose each of them.
type Replacements = Map<Name, List<BitSet>>

fn add_replacements(edit replacements: Replacements, part: Part, survey: Survey) {
  if not part.alternatives().is_empty() {
    replacements[part.id] = bulk_choice.where_replaced(part, survey)
  }

  for child in part.children { add_replacements(edit replacements, child, survey) }
}

fn essential_risks(screen: Screen, replacements: Replacements, survey: Survey) -> List<Risk> {
  Set.of(screen.needs()).map(it => {
    var losing = survey.all_but(survey.meeting(it.need))
    for choosing in replacements.get(it.part) else [] { losing.remove_all(choosing) }
    Risk { loss: :essential(it.need.describe(it.part)), releases: losing }
  })
}

// `placed` is the releases that have a place for this part.
fn add_risks(
  edit risks: List<Risk>,
  part: Part,
  placed: BitSet,
  replacements: Replacements,
  survey: Survey,
) {
  component = part.component
  var kept = intersection(placed, survey.meeting(Need { component, aspect: :presence }))
  var dropped = survey.all_but(kept), with_children = BitSet()
  for at, alternative in part.alternatives() {
    replaced = intersection(placed, replacements[part.id][at])
    kept.remove_all(replaced)
    dropped.remove_all(replaced)
    with_children.add_all(
      intersection(replaced, bulk_choice.where_places_children(alternative, survey))
    )
    risks.push(Risk {
      loss: :replaced_part(ReplacedPart { part: part.id, by: alternative.id }),
      releases: replaced,
    })
  }

  risks.push(Risk { loss: :dropped_part(part.id), releases: dropped })

  rebuilt = intersection(kept, survey.all_but(survey.knowing(component)))
  risks.push(Risk { loss: :rebuilt_part(part.id), releases: rebuilt })

  for property, _ in part.properties {
    showing = survey.meeting(Need { component, aspect: :property(property) })
    risks.push(Risk {
      loss: :dropped_property(DroppedProperty { part: part.id, property }),
      releases: intersection(kept, survey.all_but(showing)),
    })
  }

  with_children.add_all(intersection(kept, survey.meeting(Need { component, aspect: :children })))
  for child in part.children {
    add_risks(edit risks, child, with_children, replacements, survey)
  }
}
