# Notes

## Open questions about the spec
- **Is a part lost if it appears without its content?** Taken as yes. An essential part needs its
  required properties, and any that the designer names, to reach the app.
- **What if a later change would break a screen that was accepted?** The change is refused, whether
  it edits a component or starts supporting a release.
- **What does a release that's no longer supported get?** The screen if its essential parts all
  survive, and otherwise an answer that tells it to update.
- **What is a group of customers?** Taken as those whose releases would lose the same things.
- **Are screens secret?** Taken as no, since an installed app can't keep a credential. Anyone may
  fetch one, so a screen shouldn't hold anything private.

## Rules that must always hold
1. My app is never sent a component or a property that its release doesn't know.
2. No stored screen loses an essential part on a supported release, and no app is ever sent a screen
   without one. No change to a component lets my essential part go without a value that it needed.
3. Fallbacks never loop.
4. The parts that survive are in the order that I designed, and none appears twice.
5. Only engineers change components, only designers change screens, and only release managers
   change releases.
6. A change that I was told is saved survives a crash.

## Other rules
- A name or an id is 1 to 64 letters, digits, underscores or hyphens, and its case matters. Each part
  has an id that's unique in its screen. A rebuilt part keeps its id, and the nodes that its fallback
  adds have none.
- Versions 4, 4.0 and 4.0.0 are the same release.
- A component has to be registered before a fallback or a screen uses it.
- While it's used, a component can't be removed, stop taking children, lose a property, change a
  property's type or make one required. A new property has to be optional and list its releases. To
  retire a property, give it `"releases": {}`.
- A required property can become optional only once every essential part of that component lists it
  in `essential_properties`.
- A fallback can place the children at most once, and can't fill a required property from an
  optional one.
- Which fallback a release gets doesn't depend on the screen. So if the first that it can draw loses
  something essential, the screen is refused even if a later one wouldn't.
- Listing `essential_properties` makes a part essential. The parts inside an essential one aren't
  essential unless they're marked too.
- A refusal names one loss. `POST /previews` shows them all.
- A `PUT` replaces the whole record, and the last one wins. There are no drafts and no history.
- A token has one role, so someone with two roles needs two tokens. A change of tokens takes a
  restart.
- The server holds at most 2,000 releases, 500 components and 2,000 screens, and answers 409 past
  those.
- A screen has at most 500 parts, 20 levels and 128 KiB.
- A component has at most 32 properties, 4 fallbacks and 32 KiB. Followed to their end, its fallbacks
  can grow to at most 12 levels, and 200 pieces and properties. A fixed value has at most 256 bytes.
