# Credits for a Coproduction

An HTTP service that builds and releases an animated film's credits for each territory. The studios' coordinators enter names, roles and what their contracts promise. The service arranges title cards and a roll within each territory's running time, or explains the conflicts. Contributors proof their own names, and the producer releases each edition and any later corrections.

## Running it

    stet build
    tmp/main

It listens on 127.0.0.1:8080 and saves in data/. Set `HOST`, `PORT` or `DATA` to change that.

**Before you open it to the world, sign up the producers' accounts, and set `PRODUCERS`.** Anyone may sign up, so that contributors can proof from home, and whoever has a film can fill the machine: 40 releases of the largest take 2 GB of disk, or more with headings. `PRODUCERS=pat,lee` lists the accounts that may start a film, matched as at login. If it's unset anyone may, and if it's empty nobody may. A listed name that nobody has signed up goes to whoever takes it first, unless it has an `@`, and a name with a comma can't be listed. Films that exist are unaffected.

Here one person takes a film from nothing to a release:

```sh
field() { python3 -c "import json, sys; print(json.load(sys.stdin)['$1'])"; }
token=$(curl -s 127.0.0.1:8080/join --json '{"name":"pat","password":"a long password"}' | field token)
call() { curl -s -X "$1" "127.0.0.1:8080$2" -H "Authorization: Bearer $token" ${3:+--json "$3"}; echo; }

film=/films/$(call POST /films '{"title":"Moon Fox"}' | field id)
call PUT $film/coordinators/pat '{"studio":"North"}'
call PUT $film/territories/FR '{"frames":2400}'

credit=$(call POST $film/credits '{"name":"Pat Roi","role":"Director","contributor":"pat"}' | field id)
call POST $film/conditions '{"credit":"'$credit'","term":{"kind":"alone"}}'
call PUT $film/my-credits/$credit/proof '{"name":"Pat Roy"}'

fingerprint=$(call GET $film/territories/FR/draft | field fingerprint)
call POST $film/territories/FR/releases '{"fingerprint":"'$fingerprint'"}'
call GET $film/territories/FR/releases/1
```

## Routes

`POST /join` and `POST /login` take a `name` and a `password`, and return a bearer `token`. `POST /logout` ends it. A write may have an `idempotency-key` header, which makes it safe to retry. An error is `{"error": code, "message": text}`.

**Sign up with a name, and not an email address.** The service sends no mail, so it can't know whose address that is. `POST /join` refuses any name with an `@` in it, with 400 and `bad_name`. Older accounts that have one still log in, keep their films and parts, and may be listed in `PRODUCERS`. But they can't be made a contributor or appointed as a coordinator, unless the name begins with the `@`, as `@ann` does. The refusal says that the person should sign up under another name, and is the same whether or not someone has that account.

A member whom `PRODUCERS` allows may start a film with `POST /films {title}`, and is then its producer. Anyone else gets 403. `GET /films` lists the films that they have a part in. The routes below begin with `/films/:film`, and "staff" means the producer and the coordinators.

| Route | Who | Body, or what it does |
|-|-|-|
| `GET /coordinators` | staff | |
| `PUT`, `DELETE /coordinators/:account` | producer | `{studio}` |
| `GET /territories` | staff | |
| `PUT /territories/:code` | producer | `{frames}`, and any of the settings below. A code looks like `FR` or `CA-QC` |
| `GET /running-order` | staff | |
| `PUT /running-order` | producer | `{departments, others?}`. See The running order |
| `GET /credits`, `GET /conditions` | staff | Pages take `limit`, and `from`, which is the last page's `next` |
| `POST /credits` | coordinator | `{name, role, surname?, contributor?, territories?}`. `contributor` is an account's name |
| `PATCH`, `DELETE /credits/:id` | its studio | Any of the same fields |
| `POST /conditions` | coordinator | `{credit, term, territories?}` |
| `DELETE /conditions/:id` | its studio | |
| `GET /my-credits` | contributor | Their own credits, and the conditions on them |
| `PUT /my-credits/:id/proof` | contributor | `{name}` approves the name, in that spelling |
| `PUT /credits/:id/waiver` | producer | `{name}` waives the proof, for someone who can't give one |
| `GET /territories/:code/draft` | staff | See Drafts |
| `POST /territories/:code/releases` | producer | `{fingerprint, note?, also?}` releases that draft, if it's still current and nobody is `awaiting_proof`. See Several territories at once |
| `GET /territories/:code/releases` | staff | |
| `GET /territories/:code/releases/:number` | staff | The `edition`, its `corrections` to the one before, and `is_current`: whether it meets today's credits and conditions, with the territory's settings unchanged, and the running order has changed nothing that it shows |

A credit or a condition with no `territories` applies in all of them. A producer may have 20 films. A film may have 200 coordinators, 250 territories, 10,000 credits, 10,000 conditions, and 100 releases in each territory. A name or a role is one line of up to 200 characters, at least one of which can be seen. Spaces, the characters that Unicode calls invisible, combining marks and U+2800, the braille blank, don't count as that. Any other character does, even if a font draws nothing for it. Control characters are refused, including those that change the direction of text, and the message says so. But a name, a surname, a role or a heading may have the direction marks U+200E, U+200F and U+061C, which are kept as typed, and are invisible characters for every other rule.

### Spellings that match

Two names, roles or headings are the same if they differ only in these ways. Each is kept and shown as it was typed.
- Case, the dot on i (i, ı, I and İ are one letter), and whether an accented letter is typed as one character or several.
- Accents on Greek letters, including breathings and the diaeresis.
- The kind of apostrophe: ' ’ ‘ or ʼ.
- Invisible characters, the kind and number of spaces, and any space at either end or beside a Han, kana or Hangul character.

**Other accents and spaces count.** So "Hùng" and "Hưng" are two people, as are "Jo Anne" and "Joanne". But so are "Zoë" and "Zoe", and unless their entries have the same account, both are released.

## Terms

A term is an object such as `{"kind":"before","other":"<credit id>"}`.

| `kind` | Other field | The credit |
|-|-|-|
| `on_card` | | is on a title card |
| `alone` | | has a title card to itself |
| `first`, `last` | | is the first, or the last, name on the title cards |
| `before` | `other` | is shown earlier than the other, or above it on the same card |
| `same_card_as` | `other` | shares a title card with the other |
| `as_long_as` | `other` | is on screen exactly as long as the other |
| `min_frames` | `frames` | is on screen at least that long |
| `min_size` | `size` | is at least that many rows tall, from 1 to 4 |
| `as_large_as` | `other` | is at least as tall as the other |

## Drafts

Title cards come first, and then the roll. A credit gets a card only if a term asks for one, if it needs more time than the roll gives, or if it has to come before a credit on a card or last as long as one. Sizes and times are the least that the terms allow. Where they leave the order open, credits follow the running order.

Cards are shared only where that was promised, or as far as time demands. **Names keep the order that they'd have with time to spare, whenever it can be cut into cards that keep every term and fit.** That comes before anyone's own card. Within that order, the earliest get their own cards first. Only if no such cutting fits do names move, and then among names whose terms are alike, the earliest get their own cards first. Either way, no card stays shared if it could be cut in two, between any two of its names, with every term kept and the edition still fitting.

Two of the searches for that are limited, each to 20 million steps:
- **Where `as_long_as` ties cards together,** the search for a cutting of the order. The order is always kept if some cutting fits without holding a tied name for longer than it would be with time to spare. The search may miss a cutting that needs more, and then names move, or the draft is `too_long`. It may also miss an earlier name's own card, as it has with 60 names in 30 tied pairs. Each try takes `card_rows` + 1 steps for each name on a card, and one for each order or equal time between two of them. Without ties, the order and who has their own card are exact for any number of names.
- **With more than 100 names on cards,** the search for further cuts. Trying one takes a step for each name on a card and each order or equal time between two of them, so it tries about 1,000 cuts in a chain of 10,000 names.

| Territory's setting | Default | Meaning |
|-|-|-|
| `frames` | | allotted to the whole of the credits, up to 1,000,000 |
| `min_card_frames` | 72 | the least time that a card is held |
| `card_rows` | 4 | the room on a card |
| `roll_row_frames` | 6 | the time that the roll takes to move up one row |
| `roll_screen_frames` | 120 | the time that a line takes to cross the screen |

A draft whose `status` is `arranged` has the `edition`, with each name's start, frames and size. It also has a `fingerprint`, the credits `awaiting_proof`, and its `corrections` to the latest release: the credits added, removed, or changed in name or role.

A draft that's `in_conflict` has up to 20 `conflicts`, or fewer once they've cited 10,000 conditions. Each has a `message`, and lists the credits and the conditions involved, each with the `studio` that entered it. Its `kind` is `credited_twice`, if two entries have the same role and the same account, or the same role and name while either has no account. Otherwise it's `order_loop`, `not_alone`, `card_overfull`, or, once those are settled, `too_long`, whose `needed_frames` would be enough. Where names would have to move, the search for the shortest way to share cards is limited, so it may miss an edition that fits, as it has with 16 names on cards. The message then says so, and gives a length that no way of sharing those cards can beat. `same_card_as` settles a card by hand.

## The running order

    {"departments": [{"heading": "Story", "roles": ["Writer", "Story Artist"], "alphabetical": true}], "others": "Additional Credits"}

A `PUT` replaces the film's running order, for all territories. `alphabetical` defaults to false, and `others` to "Additional Credits". Headings and roles follow the rules for a role, and match as roles do. A role that nobody has yet is allowed. It gets 400 for a role or a heading that's given twice, counting `others` (`role_twice`, `heading_twice`), and for more than 100 departments or 1,000 roles (`too_many`). A film starts with no departments. An order that was saved when fewer spellings matched stays usable, with each role where it's first listed.

On the cards, and then in the roll, roles come as listed, and unlisted ones follow. Within a role, names keep their order of entry. Contracts win: a name that must come later waits, and each place, within a card too, goes to the earliest in the running order of those who may come next. A name can't open a promised card until everyone on that card can be shown.

Unlisted roles have one order for the whole film. A role takes its place from the first credit to have it, by when that credit was entered, and keeps it while any credit in the film has the role. If two roles have their place from one credit, the older comes first. A film that was saved before this rule takes its places from its credits as they stood.

An `alphabetical` department sorts each role's names by surname, then whole name, then entry. The surname is the name's last word, unless the credit has a `surname`, which has the rules of a name. Its studio sets that, or clears it with null, and the proof is kept. It appears with the entry, and never on screen. Sorting ignores case, accents, invisible characters and extra spaces, and it has these limits:
- There's one order for every language, that of Unicode's code points. So Å sorts as A and Ñ as N, Æ and Þ come after Z, each script stays together, and Chinese characters don't sort by their sound. A `surname` such as "Miyazaki" puts any name where it's wanted.
- The accents are the marks that scripts share, and the strokes of Đ, Ħ, Ł and Ø. Turkish ı is i, and ß is ss. A script's own marks count, such as Hindi's vowel signs and Hebrew's points. Full-width letters come after ordinary ones.
- Punctuation and spaces count, so O'Neill comes before Oakes. Only spaces divide words, so without a `surname`, "Jo de la Cruz" sorts by "Cruz", and "Al Day Jr." by "Jr.".

With departments, each unbroken stretch of one in the roll has its heading in the row directly above it, and unlisted roles are under `others`. So a department that a contract splits is headed again, and one with nobody in the roll isn't shown. Cards have no headings. The roll then has `headings`, a list of `{text, start, frames}` that are timed like lines of size 1, and it starts with the first. Its `lines` hold only credits. Headings count against the allotted frames. None is dropped, nor the roll reordered, to save time. If contracts split a department, a `too_long` conflict also cites the `before` conditions that do it, and may cite others that move names at the same place.

With departments, an arranged draft also has:
- `unlisted_roles`: each role in that territory which no department lists, once, in the film's order, and spelled as first entered, so that a typing slip shows.
- `overrides`: each `before`, `first` or `last` condition there that the running order alone would break, listed as in a conflict.

A release keeps the order and headings that it was made with. Changing the running order or a `surname` changes the fingerprint, and ends `is_current`, wherever it changes the order of names, who shares a card, or a heading that's shown. Departments and roles that nobody in a territory has affect neither there. Such a release can be replaced by the new draft, whose `corrections` still list only credits.

## Several territories at once

    {"fingerprint": "…", "note": "Mia's name corrected", "also": ["BE", "CH"]}

`also` releases the drafts of up to 20 more territories along with the one in the path, all or none, even across a crash. Each is an ordinary release, with its own number, fingerprint and `corrections`, and they have the same `note` and `released_at`. One whose draft is already its latest release is skipped. The reply's `also` lists `{territory, number}` for those that were released, in the order given, and is left out if the request had none.

**Each has to put just the same on the screen as the draft whose fingerprint is sent,** since the producer only releases what they saw. Its allotted frames and its conditions may differ. If its names, their order or their times do, the request gets 409 `draft_changed`, and that territory has to be released by itself. After that it's skipped.

It's 400 for more than 20 codes, a code twice, the code in the path, or one that the film doesn't have (`unknown_territory`). If the territory in the path is refused, even as `already_released`, that's the reply. Otherwise the first in `also` that can't be released gives the 409 that it would get by itself, with its code in `field` and at the start of the message. Whether the producer saw them is asked last.

Other writers wait while the releases are checked and saved. For 21 territories with 10,000 names of ordinary length, that's 2 s of a 3 s request. With the longest names, roles and headings, the request takes 25 s and 4.5 GB of memory. The store gives up on a change that keeps other writers waiting for 10 s, and the request then gets 503 and releases nothing. After one that saves some 250 MB or more, the next write may get 500 `unsure`. So release a film of that size when nobody else is writing, or list fewer territories.

## What's proved, and what's tested

The proofs take the libraries for storage and sign-in on trust, and say nothing of a request that panics, which saves nothing.

Several rules below speak of the same name or the same role. **Which spellings count as the same is only tested.** Two that don't match are taken for different people or roles.

**Proved of every route,** including any that's added later. Most of these are also checked at each change.
- When it's made, a release has each credit that's on record for its territory exactly once, spelled as recorded, and no other. It keeps every condition on record there, ends within the allotted frames, and draws no name or heading over another. A condition that names a credit which the territory doesn't show asks for nothing.
- If the film has departments, each unbroken stretch of one in a release's roll has its heading in the row above, and there are no other headings. So the nearest heading above each name is its own. That names follow the running order isn't proved.
- Each name in a release was proofed or waived. No two in one role have the same account, or the same name unless both have accounts.
- No film is started by an account that fails the check against `PRODUCERS`. That the check passes just the accounts listed there is only tested.
- Only the producer releases. A release takes the next number, has the fingerprint of its own edition, and is never changed or removed.
- Only the producer appoints coordinators, sets a territory or the running order, or waives a proof. Only the account that a credit names as its contributor approves it.
- Apart from proofs and waivers, only a studio's coordinators enter, change or withdraw its credits and conditions. The producer may appoint anyone to any studio, including themselves.
- No credit is given a name, a surname or a role without a character that can be seen. Which characters those are is only tested.
- A condition names credits that exist. Once it's in force in a territory, only its own studio can end that. No other studio can withdraw the credits that it names, take them out of that territory, or change their roles or their accounts. But a credit's own studio can still rename it, even to someone else's name, or give it an account if it has none.

**Proved of the functions that routes call.** That a route passes them the right things, and sends what they return, is only tested.
- A territory's edition is arranged from its own settings, the film's running order, and just the credits and conditions that apply there. The order of unlisted roles comes from the whole film, and is only tested.
- Every edition is put through one check. It passes just if the edition has the credits, conditions, length and headings that the first two rules above ask for, follows the territory's settings, and has no gap between one name or heading and the next. That it starts at frame 0, and each card at its top row, is only tested.
- `is_current` is true only if the release still passes that check today. If the film has no departments, and had none for that release, it's true whenever the release does. `awaiting_proof` has just the names that are neither proofed nor waived.
- Each territory that's released from `also` has the same names, roles, headings, order, sizes and times as the one in the path. Each release is saved under the number that's reported for it, and nothing else changes. That a request makes all of its releases or none is only tested.
- The `edition` in a reply shows just what passed the check: each name once, in order, with its role, size and times, and each heading one row above its name. Names are in one card exactly if they're on the screen together, and the total is when the last has gone. Its JSON reads back as it was written.
- Each credit and condition that a report of conflicts lists has the studio that entered it. That it lists the right ones is only tested.
- A contributor's list has all of their own credits and all the conditions on those, and nothing else. They can always proof their own name, in any spelling that a name may have, and the reply depends on no other entry or condition. That doesn't cover how long it takes.
- Otherwise only a film's staff can read what's in its territories' settings, running order, credits, conditions and releases. That leaves out the store's own rules and indexes. That others can't learn which of those exist, or who the coordinators are, is only tested.
- `GET /films` lists only films that the caller has a part in.

**Checked at run time:** the code that arranges an edition isn't proved, so the check is run on every draft. Each change is checked for the quotas, that no studio enters the same person twice in a role, and that each role keeps its place while a credit has it.

**Only tested:**
- The arranger, against a model that tries every edition of up to five credits, with various roles, departments, surnames and timings. That covers that a reported conflict is real and the conditions it cites cause it, that sizes and times are the least, that the roll follows the running order, and `unlisted_roles` and `overrides`. It compares the order of names on cards, including promised ones, where there's time to spare. The model shares the arranger's rules for who gets a card and that the roll isn't reordered, so a conflict is only real under those rules.
- That cards keep their order when time is short, and who then has their own. The model tries every cutting of up to ten names, with and without ties, and films of up to 2,000 names are built from a cutting that fits.
- That cards are shared only as far as time demands. The model tries every cut in random editions of up to 105 names, and compares the names whose terms are alike.
- Which place an unlisted role takes, and that every territory follows it, against a model of random entries, changes and withdrawals.
- That a new running order or surname ends `is_current` where it moves a name, and that such a release can be replaced. Also which running orders are refused, and the order of the alphabet.
- Which spellings count as the same name, role or heading: every letter against its capital, and drawn names in several scripts.
- Which control characters each field refuses, and the size of a report of conflicts.
- That a name with an `@` can't sign up, that whoever does sign up can be credited and appointed, and that an older account with an address can't be. The compiler checks just that only `PRODUCERS` is matched by `any_by_name`, the lookup that finds such an account.
- That valid requests are accepted, and that a credit may leave any territory where no condition depends on it.
- That the release in the path has the fingerprint that the producer sent, and that different editions have different fingerprints.
- Which territories in `also` are chosen, skipped or refused, and in what order, that their rolls move at the speed that the producer saw, and that they share a note and a time. That a request makes all of its releases or none rests on its being one change to the store, and is tested with crashes and races.
- Whole replies. Random films are released, and their JSON is judged by the table of terms above. Every route is tried for whether a contributor can tell that someone else's entry or condition exists, and for whether it keeps films apart.
- The list of corrections, races, and crashes. test/largest_film_on_cards.stet and test/largest_film_with_headings.stet take films of 10,000 credits through the built server. slow/territories.stet, which is run by hand as its first lines say, releases one in 21 territories at once. The scripts test/saved_*.stet start it on data that earlier builds saved.
