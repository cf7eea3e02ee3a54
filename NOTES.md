# Notes

## Rules that must always hold
1. My app is never sent a component or a property that its release doesn't know.
2. No stored screen loses an essential part on a supported release, and no app is ever sent a screen
   without one. An essential part is kept if its alternative reaches the app, which never goes for a
   part inside it.
3. Fallbacks never loop.
4. The parts that survive are in the order that I designed, and none appears twice. In my part's place
   an app gets the part, one whole alternative, or nothing.
5. A release that can draw my part and keep what's essential in it never gets its alternative. The one
   exception is an unrecorded hotfix that would otherwise get no screen: if it knows everything in its
   base's tree, it always gets one.
6. My app is served from a base only while its own release isn't recorded. That base is never on another
   platform, never newer than my app, and never has other first two numbers.
7. Replacing a component never lets my essential part go without a value that it needed, and never
   sends a property to more releases just because its `releases` was left out. While the component is
   used, whether it takes children and which properties it requires stay the same.
8. Only engineers change components, only designers change screens, and only release managers change
   releases. An app's fetch changes nothing.
9. A change that I was told is saved survives a crash.
10. A change that I make on condition never replaces or removes a record that doesn't meet it, even when
    two of us save at once.
11. A screen or a component that I read and send back unchanged is accepted, and reads the same
    afterwards.

## Other rules
- A name or an id is 1 to 64 letters, digits, underscores or hyphens, and its case matters. Each part
  has an id that's unique in its screen, even among the parts of alternatives.
- Versions 4, 4.0 and 4.0.0 are the same release. Android's releases are listed before iOS's, and each
  platform's from oldest to newest.
- A component has to be registered before a fallback or a screen uses it.
- A fallback can place the children at most once, and can't fill a required property from an
  optional one.
- An alternative is still whole if a fallback leaves out just its `"children"` marker. The part's
  children are then dropped, so that alternative is passed over if any part among them is essential.
- `"children"` can only stand among the children of an alternative's part. Anywhere else, even as a
  whole alternative, it's malformed and gets 400. The marker isn't a part, and has no level of its own.
- A change that only moves a release to an alternative, or between two, is accepted.
- A refusal names one loss, on a screen with no alternatives if there's such a loss. `POST /previews`
  shows all of a screen's losses.
- A `PUT` replaces the whole record. There are no drafts and no history.
- A condition is checked after the role and the body's form, and before the rules on a change. So 412
  comes after 400, and before 409 and 422.
- `If-Match` and `If-None-Match` may list tags, as in HTTP, up to 2 KB of them. A weak tag meets no
  `If-Match`, and a header that's empty or can't be read gets 412.
- A token has one role, so someone with two roles needs two tokens. A change of tokens takes a
  restart.
- A page of a release's report has a `limit` of 1 to 200 screens, or 50 if none is given.
- The server holds at most 2,000 releases, 500 components and 2,000 screens, and answers 409 past
  those.
- A screen has at most 500 parts, counting those of its alternatives, and 20 levels whichever
  alternatives are chosen.
- A component has at most 32 properties and 4 fallbacks. A fixed value has at most 256 bytes.
- A fallback's finished tree has at most 12 levels, and 200 pieces and properties. That assumes the
  worst, in which each piece stays or takes any one of its fallbacks, whichever releases there are. A
  piece that stays counts with the properties that are written on it. One that's replaced doesn't
  count, and its children count where its fallback puts them, if it does.
