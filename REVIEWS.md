# Reviews

## 2027-01-07, of cdac744
One small bug, which took unlikely input. No wrong tree, wrong report, lost data or panic was seen.

### Bug: an unused component can't be deleted when the stored screens are slow to check
- **Input.** Record versions 1 to 1000 as supported on both platforms. Register `Box`, known from 1 on
  both, with an optional number `a`. Save 2,000 copies of this screen, in which `"a"` is listed 48,000
  times. Each is under 192 KiB, and is accepted.
  ```
  {"root": {"id": "p", "component": "Box", "properties": {"a": 1},
    "essential_properties": ["a", "a", …], "alternatives": [{"id": "q", "component": "Box"}]}}
  ```
  Then `PUT /components/Spare` with `{"releases": {}}`, and `DELETE /components/Spare`.
- **Right answer.** 204, since nothing uses `Spare`, and the store is within every limit. NOTES.md
  also says that such changes take up to two seconds.
- **What it did.** The `PUT` got 201 after 3.4 s. The `DELETE` got 422 `over_cpu`, "ask for less at
  once", after 1.0 s, on each of four tries.
- **How likely it is.** No designer would write that list, and no other store that I tried failed. With
  the screens of slow/fullest_alternatives.py the delete got 204 in 0.5 s, or in up to 1.3 s with
  500 large components or with apps fetching.

### For the owner to decide
README.md or NOTES.md names each of these. I saw each happen, and each could hurt a user.

1. **A hotfix can be told to update while its base is supported, and nobody is warned.** 3.0 is
   supported, and the root of `track` is an essential Map. An engineer gives Map `"before": "3.0.1"`,
   which is accepted. 3.0.1 then gets 410, and the screen's report shows no loss. The ticket says that
   it gets its base's screen, and SPEC.md that it's never sent what it doesn't know. This is the open
   question in NOTES.md.
2. **That can happen even when the hotfix could draw all of its base's tree.** 3.0 is supported. `Price`
   is known from 3.0.1 and its optional `tax` from 3.1, and its fallback shows `tax` in a Label. A
   screen with a Price whose `tax` is essential gets 200 on 3.0 and 3.0.1. Add an inessential `Video`,
   known from 3.0.1, with a Label as its alternative. 3.0 still gets 200, and 3.0.1 now gets 410. Here
   SPEC.md doesn't stand in the ticket's way. Only rule 10 of NOTES.md does, and it costs those customers
   the whole screen to spare them one alternative.
3. **An essential part can reach a supported release with nothing in it.** An essential Column whose one
   child 3.0 can't draw is sent empty. And a part whose `sum` is essential, with an empty Column as its
   alternative, became that Column on 3.0 when an engineer withdrew its component. That change got 200.
4. **A screen that was accepted can fail on a supported release.** One of 499 parts, each rebuilt as 100
   nodes with long values, made a reply of 85 MB. With 16 strangers fetching it at once, 11 of 48
   fetches got 500 `over_cpu`, and a small screen's fetch took up to 0.5 s.
5. **A large screen can have no loss report or preview.** Take 2,000 releases and 499 parts of 248
   components, whose properties each arrive in a random release. With 5 properties a part, the report
   is 63 MB. With 6 it got 500 `over_cpu`, where NOTES.md says 507, and with 8 or more it got 507. The
   report by release still worked.

### What was tried
- A model written for this review, on random components, fallbacks, alternatives and releases. The
  server agreed on 82,000 changes, 122,000 reports and 215,000 fetches. Of those fetches 93,000 were by
  hotfixes, and 7,600 met a clash with the base.
- Misspelled, repeated and null fields, odd text, numbers and versions, very deep JSON, edits that
  look equal, and sending a screen back as it's shown.
- The staff routes as each role and as a stranger, a repeated idempotency key, and 200 races between
  publishing a screen and withdrawing or deleting its component.
- Kills during writes, a second server on the same data, and a journal cut short, which is refused.
- Paging by several sizes, with long names and across a restart.
- 500 components with the largest fallbacks, and 2,000 screens with 12,800 essential values each. With
  the latter, a restart took 24 s.
