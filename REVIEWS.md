# Reviews

## 2027-01-09, of 9089b83

Three bugs, all seen over HTTP in the built server. Territories have the default settings unless it says otherwise, and names are waived before a release.

### Bugs, worst first

**1. When time is short, names on cards leave the running order for nothing.**
- Input: one alphabetical department, Cast, with the role Voice. Abe, Bell, Cole, Dunn, Eng, Fox and Gray have that role. Dunn is `alone`, and the rest are `on_card`. FR has 216 frames.
- Right: three cards, Abe Bell Cole / Dunn / Eng Fox Gray. That keeps every term in the same 216 frames, and README.md says that where the terms leave the order open, credits follow the running order. NOTES.md lets names move only so that an earlier one has its own card, and here nobody gains one.
- It gave Abe Bell Cole **Eng** / Dunn / Fox Gray, with `overrides` empty, and released that with `is_current` true. Adding Dunn `before` Eng, which the running order already meets, gave **Dunn** / Abe Bell Cole Eng / Fox Gray.
- Another input: the running order is Director, Writer, Composer, Editor, Designer, with one name each, all `on_card`. The Writer and the Composer have `min_size` 2, and FR has 144 frames. Director Writer / Composer Editor Designer fits. It gave Director Writer **Editor** / Composer Designer.
- Of 6,968 random drafts that were short of time, with 3 to 8 names, 411 were out of order although an edition in order fitted and took nobody's own card away.

**2. With time to spare, two names on a promised card are shown the wrong way up.**
- Input: the running order is Director, Co-Director, Producer, who are Ann, Bob and Cy. Ann is `same_card_as` Bob, and Cy is `before` Ann. FR has 2,400 frames. (Cy was also `on_card`.)
- Right: Cy, and then a card with Ann above Bob. No term puts Bob first, and README.md gives each place to the earliest in the running order of those who may come next.
- It gave Cy, and then a card with **Bob above Ann**, and released that. `overrides` lists only Cy's `before`, so nothing says that the Director is now under the Co-Director. Without that `before`, Ann is above Bob.
- It happens without departments too, against the order of entry. Of 1,881 random drafts with these two terms, 96 weren't in the best order that their cards allowed.

**3. A Turkish name or role in capitals counts as another, so one person is released twice.**
- Input: North enters "Aylin Demir" as Mixer, and South enters "AYLİN DEMİR" as Mixer, neither with an account. Or North enters the account ann with the role "Işık" (lighting), and South enters ann with the role "IŞIK".
- Right: South gets 409, as it does for "AYLIN DEMIR", and for "JO STRAUSS" after "Jo Strauß". NOTES.md says that case is ignored in names and roles, with no exception. Its rule 10 says that no release has one account twice in a role, and SPEC.md has each credit appear exactly once.
- South got 201 both times. Each draft was `arranged`, and was released with the person in the roll twice.
- Likewise, a department that lists "Işık" leaves "IŞIK" under Additional Credits, and retyping that role in capitals under another studio's condition gets 409. Greek capitals, which drop their accents, also get 201: "ΝΙΚΟΣ ΠΑΠΠΑΣ" after "Νίκος Παππάς".

### For the owner to decide

README.md or NOTES.md names each of these gaps. Each was tried, and could hurt someone.

- **`also` refuses any territory that has a credit of its own.** BE has one dubbing actor, all three territories are released, and Mia's name is corrected. FR with `"also": ["BE", "CH"]` gets 409 `draft_changed`, even straight after the producer has fetched BE's draft. That's the very case that the ticket describes, so a dubbed film still goes out one territory at a time. It's the open question in NOTES.md.
- **A studio can hand another studio's promise to someone else, by renaming.** South promises `first` and `alone` to North's entry for Ann Lee, who has an account. North renames it "Carl Fox" and enters Ann Lee afresh, and the producer waives both. The release opens on Carl Fox, with Ann in the roll. South isn't told.
- **The producer can withdraw any studio's promise,** by appointing themselves as its coordinator. The `DELETE` of South's `alone` then got 204.
- **A contributor can stop a release.** Ann "corrects" her name to that of a colleague in her role who has no account. The draft is then `credited_twice` until a studio steps in. She can do it again for as long as the entry has her account.
- **A film that fits can be called `too_long`, with as few as 16 names on cards.** One that was built to fit in 552 frames was told that it needs 600. Such misses were 4 of 428 drafts with 16 or 20 names, and 24 of 656 with 30 to 60. 3,500 names with only `on_card` fit in 63,000 frames, and were told 78,192. Each message did say that the search was cut short.
- **It's also `too_long` where the arranger's own rules are all that's in the way,** and then the message gives no hint. Two plain names in 100 frames are refused, though one card takes 72. Writers A and B and Mixer C, with C `before` B, are refused in 150 frames, since Story is headed twice. Sound and then Story would fit.
- **One name's own card can cost others their place.** Give the first film of bug 1 288 frames, and it's Abe / Bell / Cole Eng Fox Gray / Dunn. Bell gains a card, and Dunn goes from fourth to last, with `overrides` empty.
- **`is_current` can stay true after a later condition.** It did for a `before` that the release already met. That's as README.md says, but NOTES.md says without exception that a later condition leaves a release out of date.
- **The largest `also` fails if anyone else writes.** With 10,000 of the longest names in 21 territories, one other writer waited for 10 s, and the request got 503 and released nothing. The 500 `unsure` that README.md warns of didn't appear after five such requests, of 12 to 21 territories.

### What else was tried, and held

- 1,200 films of 6 to 60 names, built from a known answer with eight of the ten terms, and judged by a separate check. No edition broke a term or overran.
- An outsider, a contributor and another studio on 16 routes, a page cursor from another film, odd account names, odd and invisible text, odd release numbers and patches, and four values of `PRODUCERS`.
- Repeats with one key, also after a dismissal. Six overlapping `also` requests at once, up to the quota of 100. Two studios entering one person at once.
- 40 kills during `also`, each followed by a retry: always all or none, and never twice. A second server on the same data, and a data file cut short, were both refused.
- 10,000 credits with the longest labels and every name corrected, 10,000 that each list 249 territories, and 40 large drafts at once. The slowest request took 19 s.

## 2027-01-09, second review, of 0aa0e5c

The code is as it was for the review above, so its bugs still stand, and this one looked elsewhere. Three more, all seen over HTTP in the built server. None loses data or breaks a term. Territories have 2,400 frames and the default settings unless it says otherwise.

### Bugs, worst first

**1. Correcting or withdrawing one credit reorders other people's roles.**
- Input: a film with no departments. Enter Ann as Director, Wes as Writer, Bob as Director, and Uma and Vic as Painter. The roll is Ann, Bob, Wes, Uma, Vic. PATCH Ann's role to Painter.
- Right: Bob, Wes, Ann, Uma, Vic. README.md has unlisted roles "in the order that they were first entered", which was Director, Writer, Painter.
- It gave **Ann, Uma, Vic, Wes, Bob**, so the Painters open the credits and the Director closes them. That was released as number 2, whose `corrections` list only Ann's role. It's the same under Additional Credits.
- Withdrawing Ann instead, with Wes and Bob both `alone`, turned the cards from Bob / Wes to **Wes / Bob**.
- Territories disagree too. With Fay as Voice in FR, then Mia as Mixer in all, then Bea as Voice in BE, FR has Voice above Mixer and BE has Mixer above Voice.

**2. With time to spare, two names that have their own cards are shown out of order.**
- Input: A to E are entered in that order, in one role. B and C are `on_card`. A is `same_card_as` E, and `before` C. D is `before` B, and `before` E.
- Right: D / A E / B / C. After the second card both B and C may come next, and README.md gives each place to the earliest of those.
- It gave D / A E / **C / B**. It's akin to bug 2 above, but here every card is the right way up, and it's the cards that are out of order.

**3. A Hebrew or Arabic name with a direction mark is refused, for a reason that isn't true.**
- Input: a contributor proofs their name as "דוד לוי" followed by U+200F, the right-to-left mark. It can't be seen, and text that's pasted from such a document often has one.
- Right: 200, as with U+200B in its place. README.md allows any one line of up to 200 characters of which one can be seen, and NOTES.md has invisible characters ignored in matching. If these marks are meant to be refused, then README.md and the reply should say so.
- It gave 400, "name: must be one line of 1 to 200 characters", for one line of eight. Nothing tells them what to remove. A new credit's name or role, and a heading, get the same, and so do names with U+200E or U+061C.

### For the owner to decide

README.md or NOTES.md names or allows each of these, apart from the last. Each was tried, and could hurt someone.

- **A mistaken account can't be taken off a credit once another studio has a condition on it.** North enters Ann Lee as Director with the account bob, by a slip, and South promises her `alone`. North then gets 409 for changing the account, for clearing it, and for withdrawing the credit, until South withdraws its condition. Meanwhile Bob reads her terms.
- **A contributor's new name isn't pointed out before the first release.** Bob then proofs that credit as "Bob Ray". The draft has nobody in `awaiting_proof`, and no `corrections`, and he's released on the Director's card.
- **Giving an entry to someone else shows them the last person's terms.** North promises Ann 240 frames, and then PATCHes her entry to Bob's name and account. Bob's `my-credits` has those 240 frames, though SPEC.md has nobody see another's terms.
- **`same_card_as` gives no card where the other isn't credited, even if it lists that territory.** Ann is `same_card_as` Bob in FR and BE, and Bob is credited only in FR. That gets 201, and BE is released with Ann in the roll, and no warning.
- **One person is released twice over an apostrophe or a space.** Two studios enter "Pat O'Neill" and "Pat O’Neill", whose apostrophe is the curly one that word processors put in, or "宮崎 駿" and "宮崎駿", in one role and without accounts. All four were released.
- **Ordinary terms are called a loop.** Ann is `last`, and `before` Bob, who is `as_long_as` Ann. The draft is `order_loop`, though holding Ann's card for 120 frames, with Bob in the roll, would keep all three.
- **Four names share a card where two cards would fit.** A to D are entered in that order. A has `min_frames` 200, B is `on_card`, C is `as_long_as` A, and D is `as_long_as` B. In 272 frames they're all on one card, with 72 unused. A C / B D fits, but that isn't a cut between neighbors. Such a split was open in 83 of 177,245 random drafts.
- **A `surname` outlives its name.** "Ann de Baer", with the `surname` Baer, proofs herself as "Ann Young", and is released above Cole and Moss.
- **A stranger can spoil someone else's retry.** Anyone who may start a film can appoint Pat in it, and dismiss her. Pat's retry of a release in her own film, with its `idempotency-key`, then gets 409 `already_done` in place of the first reply. Nothing is done twice.

### What else was tried, and held

- 40,160 films of nine names with all ten terms, against a search of every way to share their cards. Each `needed_frames` was the least and was enough, times were the least for the cards chosen, and no cut between neighbors was missed. In 5,801 more that had contradictions, each conflict was real under the arranger's rules, and the conditions that it cited were enough to cause it.
- 2,967 histories of 40 changes to the running order, surnames, names and conditions, with releases between. Releases never changed, the renamed credits were the ones in `corrections`, and none that was out of date was refused a replacement. `is_current` followed README.md.
- Three callers releasing with `also`, while a contributor renamed themselves and the running order changed. Each release was the draft that had been fetched.
- Misspelled, misplaced and repeated JSON fields were all refused. Account names with `%`, `?`, `#` or `\` could be credited, appointed and dismissed.
- A write that ran out of room during `also` got 507, and released nothing. 132 large releases were intact after 12 kills. With one bit flipped on disk, two of them gave 500, and none gave a wrong edition. A small film was released with `STET_MEMORY=128M`.
- Short of time with 100 to 10,000 names on cards, with dense `before` and `as_long_as` terms and cards of 100 rows, and the longest labels with 100 departments split by 9,999 conditions. No draft took a second.
