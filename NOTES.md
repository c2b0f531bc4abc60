# Notes

## Open questions for the owner

- **Who may sign up and start a film?** Here anyone who can reach the service may, and the quotas bound one film but not the machine. Each release keeps a whole edition for good, so 40 small requests on the largest film took 2 GB of disk, and one account may make 500,000. Such a film can also take 300 MB of memory, twice that for one `my-credits`, and hold up other writers for most of a second with each release or clashing credit. Any film may name any account, which puts it in their list. A quota wouldn't help while accounts are free, so the alternative is sign-up by invitation. Until then, let only the studios reach it.
- **Who approves an edition?** SPEC.md doesn't say. Here an edition is approved when each of its names has been proofed, and the producer releases the very draft that they looked at. The producer may waive the proof of someone who can't be reached. The studios don't sign off.
- **May one studio see another's terms?** SPEC.md hides terms only from contributors. Here the producer and every coordinator see them all, since a conflict between two studios can't be explained otherwise.
- **What of a condition that's recorded after a release?** Here the release stays as it was, and is shown as out of date until the producer releases a correction.
- **May a studio change the name or role of a credit while another studio's condition depends on it?** Here it may, and may give it an account if it has none, since the service can't tell a new person from a new spelling. So it could turn Ann's entry into Bob's, with her terms, and Bob would see them if he were given its first account. The new name has to be proofed or waived. A studio's own conditions also stay with an entry that it gives to another account. The alternative is to refuse each such change until the conditions are withdrawn, even for a typo.
- **Should the arranger try other choices of who gets a card?** Here it makes one, and so may report a conflict where some edition keeps every term. If A is `last` and `before` B, and B is `as_long_as` A, it puts B on a card and reports a loop, although A's card could be held just as long as B takes to roll by. And two plain credits are too long for 100 frames, although they'd fit on one card. The alternative treats time in the roll as equal to time on a card, and gives cards to people who weren't promised one. For now, `min_frames` or `on_card` settles these by hand.
- **When time is short, should as few cards be shared as possible?** Here they're packed as tightly as was found, so eight cards that are one frame too long become two.
- **Does any contract promise to come after someone?** There's no such term. It would have to be entered as `before` on the other person's credit, and they'd be shown it as their own.

## Rules that must always hold

1. Everyone who was promised a credit in a territory is in its edition exactly once, and nobody else is.
2. A release meets every condition that was on record for its territory when it was made.
3. A release fits in the frames that its territory allotted.
4. A contributor sees their own entries and terms, and nobody else's, even by way of a refusal. An outsider sees nothing.
5. Only the producer releases, only the draft that they saw, and only once every name in it is proofed or waived.
6. A release never changes. A correction is a new release.
7. Only a studio's own coordinators can change or withdraw what it promised.

## Other rules

- A credit belongs to the studio that entered it. Any studio may put a condition on it. A studio that has promised the same credit has no hold on the entry until it does.
- A studio is known by its exact spelling in its coordinators' appointments.
- A credit can't be withdrawn while a condition names it, or taken out of a territory in which a condition that's on it, or names it as the `other`, applies. That includes territories which may be added later, so a credit can't go from all territories to a list while a condition depends on it in all of them.
- A credit's contributor can't be changed or removed while another studio's condition is on it, or names it. That doesn't stop a credit from being given its first.
- One person can't have the same role twice in a territory. Two entries are the same person if they have the same account, or the same name unless their accounts differ. Case is ignored in names and roles, and so are invisible characters and the kind and number of spaces between words. A studio that enters such a credit is refused. A contributor who makes one by correcting their name isn't, since that would tell them of the other entry. The territory's draft is then in conflict, and can't be released.
- A condition that contradicts others is still recorded, since its contract has been signed.
- A condition that names a credit which a territory doesn't show asks for nothing there. That includes `same_card_as`, which then doesn't earn a card.
- Changing a credit's name or contributor undoes its proof or waiver. Changing its role or territories doesn't.
- A contributor may correct their name at any time, even after a waiver or a release. Their studio isn't asked, but the producer sees it in the next draft.
- A contributor isn't shown drafts or releases, since a name's place, size or time could give away someone else's terms.
- A producer enters no promises, unless they appoint themselves as a studio's coordinator. A dismissed coordinator's entries stay with their studio.
- Films, territories and accounts are never removed, and a film keeps its producer.
