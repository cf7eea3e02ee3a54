# Notes

## Rules that must always hold
1. My app is never sent a component or a property that its release doesn't know.
2. No stored screen loses an essential part on a supported release, and no app is ever sent a screen
   without one. No change to a component lets my essential part go without a value that it needed.
   An essential part is kept if its alternative reaches the app, which never goes for a part inside it.
3. Fallbacks never loop.
4. The parts that survive are in the order that I designed, and none appears twice.
5. Only engineers change components, only designers change screens, and only release managers
   change releases.
6. A change that I was told is saved survives a crash.
7. However a component is changed while it's used, whether it takes children and which properties it
   requires stay the same.
8. A screen or a component that I read and send back unchanged is accepted, and reads the same
   afterwards.
9. In my part's place an app gets the part, one whole alternative, or nothing: never two of them, and
   never a piece of an alternative.
10. A release that can draw my part and keep what's essential in it never gets its alternative. The one
    exception is an unrecorded hotfix that would otherwise get no screen, as rule 16 says.
11. A recorded release is served as itself, whichever other releases are recorded.
12. My app's base is never on another platform, never newer than my app, and never has other first two
    numbers.
13. An app's fetch never changes what's stored.
14. Replacing a component never sends a property to more releases just because its `releases` was left
    out.
15. A change that I make on condition never replaces or removes a record that doesn't meet it, even when
    two of us save at once.
16. An unrecorded hotfix that knows everything in its base's tree always gets a screen.

## Other rules
- A name or an id is 1 to 64 letters, digits, underscores or hyphens, and its case matters. Each part
  has an id that's unique in its screen, even among the parts of alternatives. A rebuilt part keeps
  its id, and the nodes that its fallback adds have none.
- Versions 4, 4.0 and 4.0.0 are the same release.
- A component has to be registered before a fallback or a screen uses it.
- A component is used while a stored screen or another component's fallback has it, even in an
  alternative that no release gets. Then it can't be removed, start or stop taking children, lose a
  property, or change a property's type or whether it's required. To retire an optional property, give
  it `"releases": {}`.
- A fallback can place the children at most once, and can't fill a required property from an
  optional one.
- An essential part counts as lost unless its required properties, and any that it lists in
  `essential_properties`, reach the app. Listing any makes a part essential.
- Marking a container as essential doesn't protect the parts inside it.
- A release gets the first fallback that it can draw. If that loses something essential, a later one
  isn't tried, so the screen is refused unless one of the part's alternatives will do.
- An alternative is still whole if a fallback leaves out just its `"children"` marker. The part's
  children are then dropped, so that alternative is passed over if any part among them is essential.
- `"children"` can only stand among the children of an alternative's part. Anywhere else, even as a
  whole alternative, it's malformed and gets 400. The marker isn't a part, and has no level of its own.
- A change that would break a stored screen is refused, whether it edits a component or starts
  supporting a release. One that only moves a release to an alternative, or between two, is accepted.
- A release that's no longer supported gets a screen if its essential parts all survive, and is
  otherwise told to update.
- A release that nobody recorded gets what its base gets. Its base is the highest recorded release
  below it with the same platform and first two numbers, supported or not. With no base it gets no
  screen, so 3.1 has to be recorded before it ships.
- Where its base's tree would break rule 1 or rule 10, a hotfix gets what it would if it were recorded.
  If that would lose an essential part, it gets its base's tree when only rule 10 stood in the way, and
  otherwise 410, even if its base is supported.
- Only a fetch looks for a base. An unrecorded hotfix is in no list, report or preview, and no change
  is refused on its account.
- Anyone may fetch a screen, so it shouldn't hold anything private.
- A group of customers is those whose releases would lose the same things.
- A refusal names one loss. `POST /previews` shows them all.
- A `PUT` replaces the whole record, and without a condition the last one wins. There are no drafts and
  no history.
- A condition is checked after the role and the body's form, and before the rules on a change. So 412
  comes after 400, and before 409 and 422.
- `If-Match` and `If-None-Match` may list tags, as in HTTP, up to 2 KB of them. A weak tag meets no
  `If-Match`, and a header that's empty or can't be read gets 412.
- A token has one role, so someone with two roles needs two tokens. A change of tokens takes a
  restart.
- The server holds at most 2,000 releases, 500 components and 2,000 screens, and answers 409 past
  those.
- A screen has at most 500 parts, counting those of its alternatives, and 20 levels whichever
  alternatives are chosen. A part has at most 3 alternatives.
- A component has at most 32 properties and 4 fallbacks. A fixed value has at most 256 bytes.
- A fallback's finished tree has at most 12 levels, and 200 pieces and properties. That assumes the
  worst, in which each piece stays or takes any one of its fallbacks, whichever releases there are. A
  piece that stays counts with the properties that are written on it. One that's replaced doesn't
  count, and its children count where its fallback puts them, if it does.
- A screen has at most 192 KiB and a component 64 KiB, both as it's sent and as it's shown, with its
  defaults filled in. Past that, saving or previewing it gets 413 `too_large`.
- Saving a component or a supported release reads every screen that has alternatives. With 2,000 of
  the largest that takes up to two seconds, or four if each lists one essential property thousands of
  times, and other changes and some fetches wait for it. Deleting one reads none of them.
- A reply's size has no limit but those above. A screen that's built to reach them makes a reply of 15
  to 130 MB, or gets 500 `over_cpu`, and many such fetches slow other apps. A screen's loss report
  isn't paged, and gets 507 if it runs to millions of entries.
