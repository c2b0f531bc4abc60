# Notes

## Rules that must always hold

1. Everyone who was promised a credit in a territory is in its edition exactly once, and nobody else is. So nobody is released twice in one role, whether by one account or in any spellings that match.
2. A release meets every condition that was on record for its territory when it was made, whatever the running order.
3. A release fits in the frames that its territory allotted, headings included.
4. A contributor sees their own entries and terms, and nobody else's, even by way of a refusal. An outsider sees nothing.
5. Only the producer releases, only the draft that they saw, and only once every name in it is proofed or waived.
6. A release never changes, and a correction is a new release. One that differs from today's draft, if only by the running order or a surname, can be replaced by it, and that's never refused as `already_released`.
7. A request makes all of its releases or none of them, even across a crash.
8. Only a studio's own coordinators can change or withdraw what it promised. So no studio can change the role that another studio's condition depends on.
9. Names on cards leave the running order only as the terms or the time demand, and nobody shares a card that wasn't promised if there's time to cut it in two. Both hold within the limits that README.md gives.
10. With departments, every name in the roll is under its own department's heading, and every heading has a name directly under it.
11. Only the producer sets the running order, and only staff see it.
12. Every credit and condition that a conflict lists has its own studio.
13. Anyone who signs up can be named as a contributor, and appointed as a coordinator, by the name that they signed up with. Nobody gets a part in a film by having signed up with someone else's email address.
14. Data that's already saved still opens.

## Other rules

### Accounts and staff
- Only `@` itself is refused at sign-up. `ann＠example.org`, with a full-width sign, may sign up and be named, and is never matched with `ann@example.org`.
- Any film may name any account, which puts the film in that account's list.
- Films, territories and accounts are never removed, and a film keeps its producer.
- A producer enters no promises, unless they appoint themselves as a studio's coordinator.
- A studio is known by its exact spelling in its coordinators' appointments. A dismissed coordinator's entries stay with their studio.
- All staff see all terms, whichever studio promised them.

### Credits and conditions
- A credit belongs to the studio that entered it. Any studio may put a condition on it. A studio that has promised the same credit has no hold on the entry until it does.
- A condition that contradicts others is still recorded, since its contract has been signed.
- A credit can't be withdrawn while a condition names it, or taken out of a territory in which a condition that's on it, or names it as the `other`, applies. That includes territories which may be added later, so a credit can't go from all territories to a list while a condition depends on it in all of them.
- Another studio's condition on a credit, or one that names it, holds the credit's role, and its contributor if it has one. It doesn't hold its `surname`, and the same role may be retyped in any spelling that matches.
- A studio's own conditions stay with an entry that it gives to another account.
- A studio is refused an entry that would make a draft `credited_twice`. A contributor who causes that by correcting their name isn't, since that would tell them of the other entry.
- For matching, ー, 〆 and the half-width ｰ, ﾞ and ﾟ count as Han or kana, though Unicode gives them no script.
- A title, a studio and a release's note can't have a direction mark.

### Proofing
- Changing a credit's name or contributor undoes its proof or waiver. Changing its role or territories doesn't.
- A contributor may correct their name at any time, even after a waiver or a release. Their studio isn't asked, but the producer sees it in the next draft.
- Waiving a name that its contributor has approved leaves it `approved`.
- A `surname` needn't be part of the name, and stays when the name is changed or corrected. Its contributor sees it, and can't set it.

### Cards
- `same_card_as` earns no card in a territory that doesn't show the other credit.
- Nobody gets a card merely to save time. So a conflict is reported even if another choice of who gets a card would avoid it.
- When cards have to be shared, "earliest" means whoever would be shown first if there were time for all, so it follows the running order, and roles stay together. Within one role, that's the order of entry, or of the alphabet if its department says so.
- Later names are packed more tightly so that an earlier one has its own card. Those who were promised one card count as one name for that. Where that leaves a choice, the cards stay as near as they can to the tightest cutting, whose earlier cards are the fullest.
- Once no cutting of the order fits, and with up to 100 names on cards, later names may also be moved so that an earlier one has its own card. That search is limited, so it may miss a way that takes more than a cut.

### The running order
- A running order has to have `departments`, even if that's empty. A department may list no roles, and a heading may be the same as a role.
- A role has a place among the unlisted ones even while a department lists it, and goes back there if it's dropped from the running order.
- For `overrides`, the running order alone still puts the cards before the roll, with the same people on them, and takes no account of who shares one.

### Releases
- The studios don't sign off on an edition.
- Withdrawing a condition doesn't by itself end `is_current`, even if the draft is then in another order.
- Whether a change of running order or surname has moved a name is judged under today's conditions. So a change that the contracts overrule leaves a release current for as long as they do, and undoing a change makes it current again. If the draft is in conflict, any change in where the running order alone would put the names ends `is_current`.
- A territory in `also` may have other settings than the one in the path, so long as they change nothing on the screen.
- If the film changes while a request is being answered, so that the draft of a territory in `also` is out of date, that territory gets `draft_changed`, as it would by itself.
- A territory in `also` whose draft is its latest release is skipped even if a name there awaits proof again, or it has 100 releases. It isn't if someone there is now credited twice, since its draft is then in conflict.
