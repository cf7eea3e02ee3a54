// How stored screens are found: by the components that they use, and for essential_loss.stet, by
// how they're checked.
import server/store
import ./alternative_rules { has_alternatives }
import ./component { Name }
import ./essential_loss { deciding_needs }
import ./essentials { has_component, screen_has_need }
import ./need { Need, NeedKey }
import ./screen { Screen }

pub data ScreenIndexes {
  component: store.Index<Text>,
  need: store.Index<NeedKey>,
  has_alternatives: store.Index<Bool>,
}

pub ScreenIndexes is store.Indexes<Text, Screen> {
  fn add_keys(edit self, _name: Text, screen: Screen) {
    claim every name: Name {
      @component.has(name) == ((old @component).has(name) or has_component(screen.root, name))
    }

    claim every need: Need {
      @need.has(need.key()) == ((old @need).has(need.key()) or is_listed_under(screen, need))
    }

    claim @has_alternatives.has(true)
      == ((old @has_alternatives).has(true) or has_alternatives(screen.root))

    for name in screen.components() { @component.add(name) }

    needs = deciding_needs(screen) else {
      @has_alternatives.add(true)
      return
    }

    for at, need in needs {
      invariant every it: Need {
        @need.has(it.key()) == ((old @need).has(it.key()) or any i in 0..at { needs[i] == it })
      }

      @need.add(need.key())
    }
  }
}

pub spec fn is_listed_under(screen: Screen, need: Need) -> Bool {
  not has_alternatives(screen.root) and screen_has_need(screen, need)
}
