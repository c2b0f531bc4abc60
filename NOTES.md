# Notes

## Open questions for the owner

None.

## Rules that must always hold

1. Everyone who was promised a credit in a territory is in its edition exactly once, and nobody else is.
2. A release meets every condition that was on record for its territory when it was made, whatever the running order.
3. A release fits in the frames that its territory allotted, headings included.
4. A contributor sees their own entries and terms, and nobody else's, even by way of a refusal. An outsider sees nothing.
5. Only the producer releases, only the draft that they saw, and only once every name in it is proofed or waived.
6. A release never changes. A correction is a new release.
7. Only a studio's own coordinators can change or withdraw what it promised.
8. Nobody shares a card that wasn't promised if there's time to cut it in two, within the limit that README.md gives.
9. No studio can change the role that another studio's condition depends on.
10. Nobody is released twice in one role, whether by one account or in any spellings that match.
11. Anyone who signs up can be named as a contributor, and appointed as a coordinator, by the name that they signed up with. Older accounts with an `@` are as README.md says.
12. Nobody gets a part in a film by having signed up with someone else's email address.
13. Every credit and condition that a conflict lists has its own studio.
14. With departments, every name in the roll is under its own department's heading, and every heading has a name directly under it.
15. Only the producer sets the running order, and only staff see it.
16. A release that the running order or a surname has put out of date is never refused a replacement as `already_released`.
17. A request makes all of its releases or none of them, even across a crash.
18. Names on cards leave the running order only as the terms or the time demand, within the limit that README.md gives.
19. Data that's already saved still opens. A release that differs from today's draft can be replaced by it.

## Other rules

- Anyone may sign up, and only the accounts in `PRODUCERS` may start a film, if that's set. The quotas bound a film and not the machine, so those accounts are trusted with its disk and memory. Any film may name any account, which puts it in their list.
- Only `@` itself is refused at sign-up. `ann＠example.org`, with a full-width sign, may sign up and be named, and is never matched with `ann@example.org`.
- An edition is approved when each name is proofed or waived and the producer releases it. The studios don't sign off.
- All staff see all terms, whichever studio promised them.
- A later condition leaves a release as it was. It's then out of date, unless it already meets the condition. Withdrawing one doesn't by itself end `is_current`, even if the draft is then in another order.
- The producer has seen the draft of a territory in `also` if it puts just the same on the screen as the one whose fingerprint they sent. Its allotted frames, other settings and conditions may differ. That's asked last, and only if the request would otherwise release it, so any other refusal comes first, wherever it's listed.
- If the film changes while a request is being answered, so that the draft of a territory in `also` is out of date, that territory gets `draft_changed`, as it would by itself.
- A territory in `also` whose draft is its latest release is skipped even if a name there awaits proof again, or it has 100 releases. It isn't if someone there is now credited twice, since its draft is then in conflict.
- Whether a change of running order or surname has moved a name is judged under today's conditions. So a change that the contracts overrule leaves a release current for as long as they do, and undoing a change makes it current again. If the draft is in conflict, any change in where the running order alone would put the names ends `is_current`.
- A credit belongs to the studio that entered it. Any studio may put a condition on it. A studio that has promised the same credit has no hold on the entry until it does.
- A studio is known by its exact spelling in its coordinators' appointments.
- A credit can't be withdrawn while a condition names it, or taken out of a territory in which a condition that's on it, or names it as the `other`, applies. That includes territories which may be added later, so a credit can't go from all territories to a list while a condition depends on it in all of them.
- A credit's role can't be changed, nor its contributor changed or removed, while another studio's condition is on it, or names it. The same role may be retyped, in any spelling that matches.
- A studio may rename its credit, or give it a first account, under another studio's condition. Its own conditions stay with an entry that it gives to another account.
- One person can't have the same role twice in a territory. Two entries are the same person if they have the same account, or the same name unless their accounts differ. A studio that enters such a credit is refused. A contributor who makes one by correcting their name isn't, since that would tell them of the other entry. However two such entries came to be stored, the territory's draft is in conflict, and can't be released.
- For matching, ー, 〆 and the half-width ｰ, ﾞ and ﾟ count as Han or kana, though Unicode gives them no script.
- A condition that contradicts others is still recorded, since its contract has been signed.
- A condition that names a credit which a territory doesn't show asks for nothing there. That includes `same_card_as`, which then doesn't earn a card.
- Whoever must last as long as a name on a card gets a card. Nobody gets one merely to save time. So a conflict is reported even if another choice of who gets a card would avoid it.
- When cards have to be shared, "earliest" means whoever would be shown first if there were time for all, so it follows the running order, and roles stay together. Within one role, that's the order of entry, or of the alphabet if its department says so.
- Later names are packed more tightly so that an earlier one has its own card. Those who were promised one card count as one name for that. Where that leaves a choice, the cards stay as near as they can to the tightest cutting, whose earlier cards are the fullest.
- Once no cutting of the order fits, and with up to 100 names on cards, later names may also be moved so that an earlier one has its own card. That search is limited, so it may miss a way that takes more than a cut.
- There's no term for coming after someone.
- A running order has to have `departments`, even if that's empty. A department may list no roles, and a heading may be the same as a role.
- Two departments whose headings were saved when those didn't match stay two departments.
- A heading is shown as the producer typed it, and a role as its studio did.
- A role has a place among the unlisted ones even while a department lists it, and goes back there if it's dropped from the running order.
- A release that was made under older rules for ordering cards stays current, though the draft may differ. So does one whose unlisted roles are now in another order, if the film has no departments and had none then.
- For `overrides`, the running order alone still puts the cards before the roll, with the same people on them, and takes no account of who shares one.
- A title, a studio and a release's note can't have a direction mark.
- An entry that's stored with a name or a role that can't be seen stays readable, and a PATCH of it has to mend that.
- Changing a credit's name or contributor undoes its proof or waiver. Changing its role, surname or territories doesn't.
- A `surname` needn't be part of the name, and stays when the name is changed or corrected. Its contributor sees it, and can't set it. Another studio's condition doesn't hold it.
- A contributor may correct their name at any time, even after a waiver or a release. Their studio isn't asked, but the producer sees it in the next draft.
- A contributor isn't shown drafts or releases, since a name's place, size or time could give away someone else's terms.
- A producer enters no promises, unless they appoint themselves as a studio's coordinator. A dismissed coordinator's entries stay with their studio.
- Films, territories and accounts are never removed, and a film keeps its producer.
