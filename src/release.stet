// The releases of the app, and how they're named.
import json { Json }
import ./known

pub type Platform = ios | android
pub Platform is Json

type VersionNumber = Int where 0 <= it <= 999_999_999

// Versions compare number by number, so 4.10 comes after 4.9.
pub data Version { major: VersionNumber, minor: VersionNumber = 0, patch: VersionNumber = 0 }
pub Version is Ordered

pub Version is Shown, FromText {
  misfit = "must be a version, such as 4.2 or 4.2.1"

  fn text(self) -> Text { "{@major}.{@minor}.{@patch}" }

  fn read(text: Str) -> Version? {
    var numbers = List<VersionNumber>()
    for digits in text.split('.') { numbers.push(try VersionNumber.of(try digits.to_u64())) }

    match numbers {
      [major] => Version { major }
      [major, minor] => Version { major, minor }
      [major, minor, patch] => Version { major, minor, patch }
      else => none
    }
  }
}

pub data Release is Json { platform: Platform, version: Version }

pub Release is Shown {
  fn text(self) -> Text { "{@platform} {@version}" }
}

pub fn Release.patches(self, earlier: Release) -> Bool {
  @platform == earlier.platform
    and (@version.major, @version.minor) == (earlier.version.major, earlier.version.minor)
    and earlier.version < @version
}

// Releases are stored by platform, and then from oldest to newest.
pub type ReleaseKey = (Text, Version)

pub fn Release.key(self) -> ReleaseKey { (@platform.name, @version) }

pub fn Release.from_key(key: ReleaseKey) -> Release {
  platform = Platform.from_name(key.0) else panic("a stored release has an unknown platform")
  Release { platform, version: key.1 }
}

// The versions from `from` on, up to but not including `before`.
pub data Span { from: Version, before: Version? = none }
  where before is not some(end) or from < end, "must end after it begins"

// The releases that understand a component or a property. None do on a platform that's left out.
pub data Support { ios: Span? = none, android: Span? = none }

pub fn Support.on(self, platform: Platform) -> Span? {
  match platform {
    :ios => @ios
    :android => @android
  }
}

pub fn Support.has(self, release: Release) -> Bool {
  claim result == known.understands(release, self)

  span = @on(release.platform) else return false
  span.from <= release.version and (span.before is not some(end) or release.version < end)
}

pub type CustomerCount = Int where 0 <= it <= 10_000_000_000

// What release managers record about a release.
pub data Standing is Json { supported: Bool, customers: CustomerCount }

// A release with its standing, as staff are shown it.
pub data RecordedRelease is Json {
  platform: Platform,
  version: Version,
  supported: Bool,
  customers: CustomerCount,
}

pub fn RecordedRelease.new(release: Release, standing: Standing) -> RecordedRelease {
  RecordedRelease {
    platform: release.platform,
    version: release.version,
    supported: standing.supported,
    customers: standing.customers,
  }
}

pub fn RecordedRelease.release(self) -> Release {
  Release { platform: @platform, version: @version }
}

expect Version.read("4.2") == Version { major: 4, minor: 2 }
expect Version { major: 4, minor: 9 } < Version { major: 4, minor: 10 }

test "a version is one to three numbers" {
  expect Version.read(each("", "4.", ".4", "1.2.3.4", "-1", "+1", "v4", "1000000000")) is none
}

test "a version reads back" (version: Version) { expect Version.read("{version}") == version }

test "a span includes its first version and not its last, on its own platform only" {
  support = Support { ios: Span { from: Version { major: 2 }, before: Version { major: 4 } } }
  (platform, major) = (each(Platform.all), each(1..=5))
  expect support.has(Release { platform, version: Version { major } })
    == (platform is :ios and [2, 3].has(major))
}
