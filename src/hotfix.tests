import random
import ./release { Platform, Standing, Version }

fn state_recording(releases: [Release]) -> State {
  var state = State {}
  for it in releases {
    state.releases.put(it.key(), Standing { supported: false, customers: 1 })
  }

  state
}

fn on_ios(version: Str) -> Release {
  Release { platform: :ios, version: Version.read(version) else panic("a malformed version") }
}

test "a base is the highest recorded release below, with the same first two numbers" {
  state = state_recording(["3.0", "3.0.2", "3.1"].map(it => on_ios(it)))
  expect base_of(state, on_ios("3.0.1")) == on_ios("3.0")
  expect base_of(state, on_ios(each("3.0.10", "3.0.999999999"))) == on_ios("3.0.2")
  expect base_of(state, on_ios(each("0", "3.2", "3.2.1", "4.0.1"))) is none
}

// These lie on both sides of where a number gains a digit or a byte.
const numbers = [0, 2, 10, 255, 256, 999_999_999]

test "a base is what a search of every recorded release finds" (seed: u64) {
  var rng = random.new(seed), all = List<Release>()
  for platform in Platform.all {
    for major in numbers[..2] {
      for minor in numbers[..3] {
        for patch in numbers {
          all.push(Release { platform, version: Version { major, minor, patch } })
        }
      }
    }
  }

  recorded = all.filter(_ => rng.below(3) == 0)
  state = state_recording(recorded)
  for release in all {
    below = recorded.filter(it => {
      (it.platform, it.version.major, it.version.minor)
          == (release.platform, release.version.major, release.version.minor)
        and it.version.patch < release.version.patch
    })

    expect base_of(state, release) == below.max_by(it => it.version.patch)
  }
}
