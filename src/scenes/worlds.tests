// What a scene starts with. A subject that needs more adds it to one of these.
import ../main { with_server }
import ../samples
import ./calls { put_component, put_release }

// These iOS versions are supported, and the components in `samples.definitions` are registered.
pub fn with_samples(versions: [Str], scene: fn()) {
  with_server(() => {
    support(versions)
    register(samples.definitions)
    scene()
  })
}

fn support(versions: [Str]) {
  for version in versions { expect put_release("ios/{version}").status() == 201 }
}

// Takes each new component's name and body.
pub fn register(definitions: [(Text, Text)]) {
  for (name, definition) in definitions { expect put_component(name, definition).status() == 201 }
}
