# Reviews
Each review describes the commit that it names. Since then both bugs have been mended, as have item 2 of
the first review and items 1 and 4 of the second.

## 2027-01-07, of cdac744
One small bug, which took unlikely input. No wrong tree, wrong report, lost data or panic was seen.

### Bug: an unused component can't be deleted when the stored screens are slow to check
- **Input.** Record versions 1 to 1000 as supported on both platforms. Register `Box`, known from 1 on
  both, with an optional number `a`. Save 2,000 copies of this screen, in which `"a"` is listed 48,000
  times. Each is under 192 KiB, and is accepted.
  ```
  {"root": {"id": "p", "component": "Box", "properties": {"a": 1},
    "essential_properties": ["a", "a", …], "alternatives": [{"id": "q", "component": "Box"}]}}
  ```
  Then `PUT /components/Spare` with `{"releases": {}}`, and `DELETE /components/Spare`.
- **Right answer.** 204, since nothing uses `Spare`, and the store is within every limit. NOTES.md
  also says that such changes take up to two seconds.
- **What it did.** The `PUT` got 201 after 3.4 s. The `DELETE` got 422 `over_cpu`, "ask for less at
  once", after 1.0 s, on each of four tries.
- **How likely it is.** No designer would write that list, and no other store that I tried failed. With
  the screens of slow/fullest_alternatives.py the delete got 204 in 0.5 s, or in up to 1.3 s with
  500 large components or with apps fetching.

### For the owner to decide
README.md or NOTES.md names each of these. I saw each happen, and each could hurt a user.

1. **A hotfix can be told to update while its base is supported, and nobody is warned.** 3.0 is
   supported, and the root of `track` is an essential Map. An engineer gives Map `"before": "3.0.1"`,
   which is accepted. 3.0.1 then gets 410, and the screen's report shows no loss. The ticket says that
   it gets its base's screen, and SPEC.md that it's never sent what it doesn't know. This is the open
   question in NOTES.md.
2. **That can happen even when the hotfix could draw all of its base's tree.** 3.0 is supported. `Price`
   is known from 3.0.1 and its optional `tax` from 3.1, and its fallback shows `tax` in a Label. A
   screen with a Price whose `tax` is essential gets 200 on 3.0 and 3.0.1. Add an inessential `Video`,
   known from 3.0.1, with a Label as its alternative. 3.0 still gets 200, and 3.0.1 now gets 410. Here
   SPEC.md doesn't stand in the ticket's way. Only rule 10 of NOTES.md does, and it costs those customers
   the whole screen to spare them one alternative.
3. **An essential part can reach a supported release with nothing in it.** An essential Column whose one
   child 3.0 can't draw is sent empty. And a part whose `sum` is essential, with an empty Column as its
   alternative, became that Column on 3.0 when an engineer withdrew its component. That change got 200.
4. **A screen that was accepted can fail on a supported release.** One of 499 parts, each rebuilt as 100
   nodes with long values, made a reply of 85 MB. With 16 strangers fetching it at once, 11 of 48
   fetches got 500 `over_cpu`, and a small screen's fetch took up to 0.5 s.
5. **A large screen can have no loss report or preview.** Take 2,000 releases and 499 parts of 248
   components, whose properties each arrive in a random release. With 5 properties a part, the report
   is 63 MB. With 6 it got 500 `over_cpu`, where NOTES.md says 507, and with 8 or more it got 507. The
   report by release still worked.

### What was tried
- A model written for this review, on random components, fallbacks, alternatives and releases. The
  server agreed on 82,000 changes, 122,000 reports and 215,000 fetches. Of those fetches 93,000 were by
  hotfixes, and 7,600 met a clash with the base.
- Misspelled, repeated and null fields, odd text, numbers and versions, very deep JSON, edits that
  look equal, and sending a screen back as it's shown.
- The staff routes as each role and as a stranger, a repeated idempotency key, and 200 races between
  publishing a screen and withdrawing or deleting its component.
- Kills during writes, a second server on the same data, and a journal cut short, which is refused.
- Paging by several sizes, with long names and across a restart.
- 500 components with the largest fallbacks, and 2,000 screens with 12,800 essential values each. With
  the latter, a restart took 24 s.

## 2027-01-07, of f302bf1
This one looked where the review above didn't. It found one bug, which ordinary use can reach. No wrong
tree, wrong report, lost data or panic was seen.

### Bug: fallbacks that are well within the limits are refused as growing past them
- **Input.** Version a component as README.md advises, by registering a new one with a fallback to the
  old. `Card1` to `Card11` each have the same 20 optional texts, `p0` to `p19`, and `CardN` is known from
  version N. Each after the first has one fallback, which passes them all to the one before:
  ```
  PUT /components/Card11
  {"releases": {"ios": {"from": "11"}, "android": {"from": "11"}},
   "properties": {"p0": {"type": "text"}, …},
   "fallbacks": [{"component": "Card10", "properties": {"p0": {"from": "p0"}, …}}]}
  ```
- **Right answer.** 201. NOTES.md allows 200 pieces and properties once the fallbacks are "followed to
  their end". On any release these end in one piece with 20 properties, which makes 21. That's just
  what release 1 is sent for a `Card10`.
- **What it did.** 422 `invalid`, "Card11 could grow to over 200 pieces and properties", which is untrue.
  With 32 properties the 8th version is refused, and with 10 the 21st.
- **Four versions can be enough.** Make `Field1` to `Field4` in the same way, with 8 properties. A
  component whose fallback is a Column of seven `Field4`s, each with all 8 set, ends in 64 pieces and
  properties, and got the same 422. With six it was accepted, and the largest tree that was sent had 55.
- **The limit of 12 levels does it too.** `Card` falls back to a Column that holds a header of three
  nested Columns, and then `"children"`. `Deck` falls back to three nested Cards around a Column. That
  ends in 6 levels, as the same tree does when it's fetched as a screen. `Deck` got 422, "could grow to
  over 12 levels".

### For the owner to decide
README.md or NOTES.md names the rule behind each of these. I saw each happen, and each could hurt a user.

1. **One field left out of a `PUT` sends old apps a property that they don't know.** Label is in use,
   and its `bold` is known from 2.0. An engineer sends Label again without `bold`'s `releases`. That
   gets 200, and release 1.0 is then sent `bold`. The same slip on a new property gets 409 `in_use`,
   but only while something uses the component. Once its one screen was deleted, the slip got 200, and
   1.0 was sent the new property on the next screen that set it.
2. **An essential part can lose its optional values, even all of them.** A Notice has only an optional
   `text`, and falls back to an empty Column. A screen whose essential Notice says "Contains nuts" was
   accepted, and supported 1.0 got the empty Column. Only the report shows it, as a dropped property.
   Likewise, retiring the `per` of a stored essential Price got 200, and "9 per month" became "9".
3. **One old screen can keep a new release from being recorded as supported.** If a screen's root is a
   component with `"before": "4"`, recording 4.0 gets 409. It's then unrecorded, so its customers get 404
   on every screen, and it has no report to show what else to mend. The refusal doesn't say that it can
   be recorded as unsupported meanwhile.
4. **Nothing guards against overwriting a colleague's screen.** A `PUT` with `If-None-Match: *` replaced
   a screen, and a `PUT` and a `DELETE` with a false `If-Match` both went through. There's no history
   to get it back from.
5. **A supported release can be deleted with no warning.** One with 90,000 customers got 204, and its
   next fetch got 404.

README.md doesn't say how much memory to give the server. 200 screens of 499 parts with 32 values each
took about 450 MB. With `STET_MEMORY=200M` the 73rd got 507, and a fetch of a stored one then got 503.

### What was tried
- Data saved by the builds of 57417b1 and 03884d0, after a kill and after a clean stop. This build gave
  the same 1,816 answers each time, including the refusals that rest on indexes. Going back is refused,
  and harms nothing.
- Edits that only reorder properties or respell a number, each followed by a restart.
- A catalog of 28 MB, a chain of 490 fallbacks that was registered backwards and then made to loop, and
  an alternative that's sent 240 levels deep, all across a restart.
- Eight callers racing to each of the three quotas, and then replacing and deleting at the quota.
- A release's report whose pages are cut short by their size, also while each page's last screen is
  deleted. Reports, fetches and saves of large screens all at once.
- Which essential losses a report lists, on six shapes of screen, since the model doesn't check that.
- Full memory and then a restart, empty, short and shared tokens, a fetch with a stale token, and an
  idempotency key on a large reply, across a restart and after a refusal.
