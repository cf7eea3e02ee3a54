# Notes

## Open questions about the spec
- **Is a part lost if it appears without its content?** Taken as yes. An essential part needs its
  required properties, and any that the designer names, to reach the app.
- **What if a later change would break a screen that was accepted?** The change is refused, whether
  it edits a component or starts supporting a release.
- **What does a release that's no longer supported get?** The screen if its essential parts all
  survive, and otherwise an answer that tells it to update.
- **What is a group of customers?** Taken as those whose releases would lose the same things.
- **Are screens secret?** Taken as no, since an installed app can't keep a credential. Anyone may
  fetch one, so a screen shouldn't hold anything private.

## Rules that must always hold
1. My app is never sent a component or a property that its release doesn't know.
2. No stored screen loses an essential part on a supported release, and no app is ever sent a screen
   without one.
3. Fallbacks never loop.
4. The parts that survive are in the order that I designed, and none appears twice.
5. Only engineers change components, only designers change screens, and only release managers
   change releases.
6. A change that I was told is saved survives a crash.
