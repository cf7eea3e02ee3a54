// What a release has to be able to draw, for a screen's essential parts to survive. Screens share
// most of their needs, so a change can be checked without reading any that has no alternatives.
import ./catalog { Catalog }
import ./component { Component, Name }
import ./essentials { meets }
import ./known { App }
import ./plan { Plan }
import ./recipe { is_planned }

// Each of these includes `presence`, which is just that the component is drawn in some form.
pub type Aspect = presence | required_properties | children | property(Name)

pub data Need { component: Name, aspect: Aspect }

pub type NeedKey = (Text, Text, Text)

pub fn Need.key(self) -> NeedKey {
  match @aspect {
    :presence => (@component, "presence", "")
    :required_properties => (@component, "required_properties", "")
    :children => (@component, "children", "")
    :property(name) => (@component, "property", name)
  }
}

// Everything that a screen could need of this component.
pub fn possible_needs(name: Name, component: Component) -> List<Need> {
  claim every need: Need {
    if need.component == name
        and (need.aspect is not :property(key) or component.properties.has(key)) {
      result.has(need)
    }
  }

  var aspects: List<Aspect> = [:presence, :required_properties, :children]
  for property, _ in component.properties { aspects.push(:property(property)) }
  aspects.map(aspect => Need { component: name, aspect })
}

pub fn Need.is_met(self, plan: Plan, catalog: Catalog) -> Bool {
  claim every app: App {
    if identical(app.catalog, catalog) and is_planned(app, plan.recipes, @component) {
      result == meets(app, self)
    }
  }

  recipe = plan.recipes.get(@component) else return false
  match @aspect {
    :presence => true
    :required_properties => catalog.components[@component].properties.all(
      (name, property) => not property.required or recipe.shows(name)
    )
    :children => recipe.slot_count() > 0
    :property(name) => recipe.shows(name)
  }
}

// Says what a release loses of a part, if it doesn't meet this need.
pub fn Need.describe(self, part: Name) -> Text {
  match @aspect {
    :presence => "part {part}"
    :required_properties => "part {part} or a required property of it"
    :children => "the essential parts inside part {part}"
    :property(name) => "the essential {name} of part {part}"
  }
}
