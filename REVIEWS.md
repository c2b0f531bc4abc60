# Reviews

## 2027-01-09, of 9089b83

Three bugs, all seen over HTTP in the built server. Territories have the default settings unless it says otherwise, and names are waived before a release.

### Bugs, worst first

**1. When time is short, names on cards leave the running order for nothing.**
- Input: one alphabetical department, Cast, with the role Voice. Abe, Bell, Cole, Dunn, Eng, Fox and Gray have that role. Dunn is `alone`, and the rest are `on_card`. FR has 216 frames.
- Right: three cards, Abe Bell Cole / Dunn / Eng Fox Gray. That keeps every term in the same 216 frames, and README.md says that where the terms leave the order open, credits follow the running order. NOTES.md lets names move only so that an earlier one has its own card, and here nobody gains one.
- It gave Abe Bell Cole **Eng** / Dunn / Fox Gray, with `overrides` empty, and released that with `is_current` true. Adding Dunn `before` Eng, which the running order already meets, gave **Dunn** / Abe Bell Cole Eng / Fox Gray.
- Another input: the running order is Director, Writer, Composer, Editor, Designer, with one name each, all `on_card`. The Writer and the Composer have `min_size` 2, and FR has 144 frames. Director Writer / Composer Editor Designer fits. It gave Director Writer **Editor** / Composer Designer.
- Of 6,968 random drafts that were short of time, with 3 to 8 names, 411 were out of order although an edition in order fitted and took nobody's own card away.

**2. With time to spare, two names on a promised card are shown the wrong way up.**
- Input: the running order is Director, Co-Director, Producer, who are Ann, Bob and Cy. Ann is `same_card_as` Bob, and Cy is `before` Ann. FR has 2,400 frames. (Cy was also `on_card`.)
- Right: Cy, and then a card with Ann above Bob. No term puts Bob first, and README.md gives each place to the earliest in the running order of those who may come next.
- It gave Cy, and then a card with **Bob above Ann**, and released that. `overrides` lists only Cy's `before`, so nothing says that the Director is now under the Co-Director. Without that `before`, Ann is above Bob.
- It happens without departments too, against the order of entry. Of 1,881 random drafts with these two terms, 96 weren't in the best order that their cards allowed.

**3. A Turkish name or role in capitals counts as another, so one person is released twice.**
- Input: North enters "Aylin Demir" as Mixer, and South enters "AYLİN DEMİR" as Mixer, neither with an account. Or North enters the account ann with the role "Işık" (lighting), and South enters ann with the role "IŞIK".
- Right: South gets 409, as it does for "AYLIN DEMIR", and for "JO STRAUSS" after "Jo Strauß". NOTES.md says that case is ignored in names and roles, with no exception. Its rule 10 says that no release has one account twice in a role, and SPEC.md has each credit appear exactly once.
- South got 201 both times. Each draft was `arranged`, and was released with the person in the roll twice.
- Likewise, a department that lists "Işık" leaves "IŞIK" under Additional Credits, and retyping that role in capitals under another studio's condition gets 409. Greek capitals, which drop their accents, also get 201: "ΝΙΚΟΣ ΠΑΠΠΑΣ" after "Νίκος Παππάς".

### For the owner to decide

README.md or NOTES.md names each of these gaps. Each was tried, and could hurt someone.

- **`also` refuses any territory that has a credit of its own.** BE has one dubbing actor, all three territories are released, and Mia's name is corrected. FR with `"also": ["BE", "CH"]` gets 409 `draft_changed`, even straight after the producer has fetched BE's draft. That's the very case that the ticket describes, so a dubbed film still goes out one territory at a time. It's the open question in NOTES.md.
- **A studio can hand another studio's promise to someone else, by renaming.** South promises `first` and `alone` to North's entry for Ann Lee, who has an account. North renames it "Carl Fox" and enters Ann Lee afresh, and the producer waives both. The release opens on Carl Fox, with Ann in the roll. South isn't told.
- **The producer can withdraw any studio's promise,** by appointing themselves as its coordinator. The `DELETE` of South's `alone` then got 204.
- **A contributor can stop a release.** Ann "corrects" her name to that of a colleague in her role who has no account. The draft is then `credited_twice` until a studio steps in. She can do it again for as long as the entry has her account.
- **A film that fits can be called `too_long`, with as few as 16 names on cards.** One that was built to fit in 552 frames was told that it needs 600. Such misses were 4 of 428 drafts with 16 or 20 names, and 24 of 656 with 30 to 60. 3,500 names with only `on_card` fit in 63,000 frames, and were told 78,192. Each message did say that the search was cut short.
- **It's also `too_long` where the arranger's own rules are all that's in the way,** and then the message gives no hint. Two plain names in 100 frames are refused, though one card takes 72. Writers A and B and Mixer C, with C `before` B, are refused in 150 frames, since Story is headed twice. Sound and then Story would fit.
- **One name's own card can cost others their place.** Give the first film of bug 1 288 frames, and it's Abe / Bell / Cole Eng Fox Gray / Dunn. Bell gains a card, and Dunn goes from fourth to last, with `overrides` empty.
- **`is_current` can stay true after a later condition.** It did for a `before` that the release already met. That's as README.md says, but NOTES.md says without exception that a later condition leaves a release out of date.
- **The largest `also` fails if anyone else writes.** With 10,000 of the longest names in 21 territories, one other writer waited for 10 s, and the request got 503 and released nothing. The 500 `unsure` that README.md warns of didn't appear after five such requests, of 12 to 21 territories.

### What else was tried, and held

- 1,200 films of 6 to 60 names, built from a known answer with eight of the ten terms, and judged by a separate check. No edition broke a term or overran.
- An outsider, a contributor and another studio on 16 routes, a page cursor from another film, odd account names, odd and invisible text, odd release numbers and patches, and four values of `PRODUCERS`.
- Repeats with one key, also after a dismissal. Six overlapping `also` requests at once, up to the quota of 100. Two studios entering one person at once.
- 40 kills during `also`, each followed by a retry: always all or none, and never twice. A second server on the same data, and a data file cut short, were both refused.
- 10,000 credits with the longest labels and every name corrected, 10,000 that each list 249 territories, and 40 large drafts at once. The slowest request took 19 s.
