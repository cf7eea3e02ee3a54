// All of the registered components.
import server/store
import ./component { Component, Name }

pub type Catalog { pub readonly components: Map<Name, Component> }
pub Catalog is store.Row
pub Catalog is Equal

pub fn Catalog.empty() -> Catalog { Catalog { components: Map() } }

// Returns a catalog in which `name` is added or replaced.
pub fn Catalog.including(self, name: Name, take component: Component) -> Catalog {
  var components = copy @components
  components[name] = component
  Catalog { components }
}

pub fn Catalog.without(self, name: Name) -> Catalog {
  Catalog { components: @components.filter((other, _) => other != name) }
}
