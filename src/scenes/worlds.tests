// What a scene starts with. A subject that needs more adds it to one of these.
import ../bodies { property_known_from }
import ../main { with_server }
import ../samples
import ./calls { put_component, put_release }

// The one optional property of the Label in `with_basics`.
pub const bold = property_known_from("2.0", "bold")

// These iOS versions are supported, and every release from 1.0 on knows a Column and a Label.
pub fn with_basics(versions: [Str], scene: fn()) {
  with_server(() => {
    support(versions)
    register([("Column", samples.column), ("Label", samples.label_with([bold]))])
    scene()
  })
}

// These iOS versions are supported, and the components in `samples.definitions` are registered.
pub fn with_samples(versions: [Str], scene: fn()) {
  with_server(() => {
    support(versions)
    register(samples.definitions)
    scene()
  })
}

fn support(versions: [Str]) {
  for version in versions { expect put_release("ios/{version}").status() == 201 }
}

// Takes each new component's name and body.
pub fn register(definitions: [(Text, Text)]) {
  for (name, definition) in definitions { expect put_component(name, definition).status() == 201 }
}
