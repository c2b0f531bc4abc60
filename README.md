# Credits for a Coproduction

This is an HTTP service that builds and releases an animated film's credits. Several studios have made the film, and each has promised people particular places on the screen. The service arranges the names so that every promise is kept in the time allowed, or else it explains which promises are in conflict.

- A **credit** is one person's name and role, such as Ann Lee, Director.
- A **condition** records what a contract promises about a credit. Its **term** says what that is, such as appearing alone, or before someone else.
- A **territory** is a country or a region with its own **edition** of the credits, which has to fit in the number of frames allotted to it. An edition shows **title cards**, which stand still, and then the **roll**, which scrolls up the screen.
- A **draft** is the edition that a territory would have now. It changes whenever the credits or the conditions do.
- A **release** is a draft that has been approved and saved. It never changes, so a correction is a new release.

Three kinds of people use it. The **producer** starts the film, appoints coordinators, sets the territories and releases the editions. Each studio's **coordinators** enter its credits and conditions. A **contributor** is someone who's credited. They **proof** their own name, which means that they approve its spelling, and they see nobody else's terms.

## Running it

    stet build
    tmp/main

It listens on 127.0.0.1:8080 and saves its data in data/. Set `HOST`, `PORT` or `DATA` to change that. `GET /healthz` needs no token, and answers 200 while the server is up. Read [Opening it to the world](#opening-it-to-the-world) before you let anyone else reach it.

With a new server running, paste this into another terminal. It needs Python 3, and curl 7.82 or later.

```sh
url=http://127.0.0.1:8080
field() { python3 -c "import json, sys; print(json.load(sys.stdin)['$1'])"; }
join() { curl -s $url/join --json '{"name":"'$1'","password":"a long password"}' | field token; }
call() { curl -s -X $2 $url$3 -H "Authorization: Bearer $1" ${4:+--json "$4"}; echo; }
pat=$(join pat) nora=$(join nora) ann=$(join ann)

# Pat starts a film, appoints Nora for the studio North, and gives France 2,400 frames.
film=/films/$(call $pat POST /films '{"title":"Moon Fox"}' | field id)
call $pat PUT $film/coordinators/nora '{"studio":"North"}' >/dev/null
call $pat PUT $film/territories/FR '{"frames":2400}' >/dev/null

# Nora enters three credits, and records that the director was promised a card alone.
enter() { call $nora POST $film/credits "$1" | field id; }
director=$(enter '{"name":"Ann Li","role":"Director","contributor":"ann"}')
painter=$(enter '{"name":"Bo Ek","role":"Painter"}')
mixer=$(enter '{"name":"Cy Cole","role":"Mixer"}')
call $nora POST $film/conditions '{"credit":"'$director'","term":{"kind":"alone"}}' >/dev/null

# Ann corrects her name. The other two have no accounts, so Pat waives their proofs.
call $ann PUT $film/my-credits/$director/proof '{"name":"Ann Lee"}' >/dev/null
call $pat PUT $film/credits/$painter/waiver '{"name":"Bo Ek"}' >/dev/null
call $pat PUT $film/credits/$mixer/waiver '{"name":"Cy Cole"}' >/dev/null

# Pat fetches the draft, releases it, and reads the release.
fingerprint=$(call $pat GET $film/territories/FR/draft | field fingerprint)
call $pat POST $film/territories/FR/releases '{"fingerprint":"'$fingerprint'"}' >/dev/null
call $pat GET $film/territories/FR/releases/1
```

It prints the release. Here that's laid out for reading, with the ids cut short. Your ids, time and fingerprint will differ.

```json
{
  "number": 1,
  "released_at": "2027-01-09T19:13:39.494Z",
  "fingerprint": "523cf937…",
  "is_current": true,
  "edition": {
    "frames": 204,
    "allotted_frames": 2400,
    "cards": [
      {"start": 0, "frames": 72, "lines": [
        {"credit": "0664a7deb4…", "name": "Ann Lee", "role": "Director", "size": 1, "start": 0, "frames": 72}
      ]}
    ],
    "roll": {"start": 72, "frames": 132, "row_frames": 6, "lines": [
      {"credit": "0664a7deb6…", "name": "Bo Ek", "role": "Painter", "size": 1, "start": 72, "frames": 120},
      {"credit": "0664a7deb8…", "name": "Cy Cole", "role": "Mixer", "size": 1, "start": 78, "frames": 120}
    ]}
  }
}
```

Ann Lee has a card to herself for 72 frames, in the spelling that she approved. Then Bo Ek and Cy Cole roll by, and the credits end at frame 204.

## Routes

`POST /join` and `POST /login` take a `name` and a `password`, and return a bearer `token`. `POST /logout` ends it. Sign up with a name, and not an email address, since the service sends no mail and can't know whose address that is. A name with an `@` in it gets 400 `bad_name`.

An error is `{"error": code, "message": text}`. A write may have an `idempotency-key` header, which makes it safe to retry for a day: it isn't done twice, and the retry gets the first reply. But once its caller has been dismissed from any film, a retry can get 409 `already_done` in place of that reply.

`POST /films {title}` starts a film, and makes the caller its producer. `GET /films` lists the films that the caller has a part in. The routes below begin with `/films/:film`, and "staff" means the producer and the coordinators.

| Route | Who | Body, or what it does |
|-|-|-|
| `GET /coordinators` | staff | Lists the coordinators and their studios |
| `PUT`, `DELETE /coordinators/:account` | producer | Appoints an account for a `{studio}`, or dismisses it |
| `GET /territories` | staff | Lists each territory's settings |
| `PUT /territories/:code` | producer | `{frames}`, and any of the settings under Drafts. A code looks like `FR` or `CA-QC` |
| `GET /running-order` | staff | Returns the running order |
| `PUT /running-order` | producer | `{departments, others?}`. See The running order |
| `GET /credits`, `GET /conditions` | staff | Lists a page of them. It takes a `limit`, from 1 to 1,000, and `from`, which is the last page's `next` |
| `POST /credits` | coordinator | `{name, role, surname?, contributor?, territories?}`. `contributor` is an account's name |
| `PATCH`, `DELETE /credits/:id` | its studio | Changes any of the same fields, or withdraws the credit |
| `POST /conditions` | coordinator | `{credit, term, territories?}` |
| `DELETE /conditions/:id` | its studio | Withdraws the condition |
| `GET /my-credits` | contributor | Lists their own credits, and the conditions on them |
| `PUT /my-credits/:id/proof` | contributor | `{name}` approves the name, in that spelling |
| `PUT /credits/:id/waiver` | producer | `{name}` waives the proof, for someone who can't give one |
| `GET /territories/:code/draft` | staff | Returns the draft. See Drafts |
| `POST /territories/:code/releases` | producer | `{fingerprint, note?, also?}` releases a draft. See Releases |
| `GET /territories/:code/releases` | staff | Lists the releases |
| `GET /territories/:code/releases/:number` | staff | Returns one release |

A credit or a condition with no `territories` applies in all of them.

## Terms

A term is an object such as `{"kind":"before","other":"<credit id>"}`.

| `kind` | Other field | The credit |
|-|-|-|
| `on_card` | | is on a title card |
| `alone` | | has a title card to itself |
| `first`, `last` | | is the first, or the last, name on the title cards |
| `before` | `other` | is shown earlier than the other, or above it on the same card |
| `same_card_as` | `other` | shares a title card with the other |
| `as_long_as` | `other` | is on screen exactly as long as the other |
| `min_frames` | `frames` | is on screen at least that long |
| `min_size` | `size` | is at least that many rows tall, from 1 to 4 |
| `as_large_as` | `other` | is at least as tall as the other |

A condition that names a credit which a territory doesn't show asks for nothing there.

## Drafts

Title cards come first, and then the roll. A credit gets a card only if a term asks for one, if it needs more time than the roll gives, or if it has to come before a credit on a card or last as long as one. Sizes and times are the least that the terms allow. Where they leave the order open, credits follow the running order.

Cards are shared only where that was promised, or as far as time demands. **Names keep the order that they'd have with time to spare, whenever it can be cut into cards that keep every term and fit.** That comes before anyone's own card. Within that order, the earliest get their own cards first. Only if no such cutting fits do names move, and then among names whose terms are alike, the earliest get their own cards first. Either way, no card stays shared if it could be cut in two, between any two of its names, with every term kept and the edition still fitting. Some of the [searches for that are limited](#searches).

| Territory's setting | Default | Meaning |
|-|-|-|
| `frames` | | allotted to the whole of the credits, up to 1,000,000 |
| `min_card_frames` | 72 | the least time that a card is held |
| `card_rows` | 4 | the room on a card |
| `roll_row_frames` | 6 | the time that the roll takes to move up one row |
| `roll_screen_frames` | 120 | the time that a line takes to cross the screen |

A draft whose `status` is `arranged` has the `edition`, with each name's start, frames and size. Its `fingerprint` identifies that very edition. It also has the credits `awaiting_proof`, and its `corrections` to the latest release: the credits added, removed, or changed in name or role.

A draft that's `in_conflict` has a list of `conflicts`. Each has a `message`, and lists the credits and the conditions involved, each with the `studio` that entered it. Its `kind` is one of these:
- `credited_twice` means that two entries have the same role and the same account, or the same role and name while either has no account.
- `order_loop` means that some credits each have to come before the next, and the last before the first.
- `not_alone` means that a credit has to be alone on its card, and also to share it.
- `card_overfull` means that a card needs more rows than it has.
- `too_long` is only reported once the others are settled. Its `needed_frames` would be enough.

## The running order

The running order is the producer's order for roles, which it groups into departments. A film starts with no departments.

    {"departments": [{"heading": "Story", "roles": ["Writer", "Story Artist"], "alphabetical": true}], "others": "Additional Credits"}

A `PUT` replaces the film's running order, for all territories. `alphabetical` defaults to false, and `others` to "Additional Credits". Headings and roles follow the rules for a role, and match as roles do. A role that nobody has yet is allowed. The request gets 400 for a role or a heading that's given twice, counting `others` (`role_twice`, `heading_twice`), and for more than 100 departments or 1,000 roles (`too_many`).

On the cards, and then in the roll, roles come as listed, and unlisted ones follow. Within a role, names keep their order of entry. Contracts win: a name that must come later waits, and each place, within a card too, goes to the earliest in the running order of those who may come next. A name can't open a promised card until everyone on that card can be shown.

Unlisted roles have one order for the whole film. A role takes its place from the first credit to have it, by when that credit was entered, and keeps it while any credit in the film has the role. If two roles have their place from one credit, the older comes first.

An `alphabetical` department sorts each role's names by surname, then whole name, then entry. The surname is the name's last word, unless the credit has a `surname`, which has the rules of a name. Its studio sets that, or clears it with null, and the proof is kept. It appears with the entry, and never on screen. Sorting ignores case, accents, invisible characters and extra spaces, within [some limits](#the-alphabet).

With departments, each unbroken stretch of one in the roll has its heading in the row directly above it, and unlisted roles are under `others`. So a department that a contract splits is headed again, and one with nobody in the roll isn't shown. Cards have no headings. The roll then has `headings`, a list of `{text, start, frames}` that are timed like lines of size 1, and it starts with the first. Its `lines` hold only credits. Headings count against the allotted frames. None is dropped, nor the roll reordered, to save time. If contracts split a department, a `too_long` conflict also cites the `before` conditions that do it, and may cite others that move names at the same place.

With departments, an arranged draft also has:
- `unlisted_roles`: each role in that territory which no department lists, once, in the film's order, and spelled as first entered, so that a typing slip shows.
- `overrides`: each `before`, `first` or `last` condition there that the running order alone would break, listed as in a conflict.

## Releases

The producer releases a draft by sending its `fingerprint`. The request gets 409 if the draft has changed since, if it's in conflict, if any name is still `awaiting_proof`, or if it's already the latest release.

A release has its `edition`, its `corrections` to the one before, and `is_current`. That's true while it meets today's credits and conditions, the territory's settings are unchanged, and the running order has changed nothing that it shows.

A release keeps the order and headings that it was made with. Changing the running order or a `surname` changes the fingerprint, and ends `is_current`, wherever it changes the order of names, who shares a card, or a heading that's shown. Departments and roles that nobody in a territory has affect neither there. Such a release can be replaced by the new draft, whose `corrections` still list only credits.

### Several territories at once

    {"fingerprint": "…", "note": "Mia's name corrected", "also": ["BE", "CH"]}

`also` releases the drafts of up to 20 more territories along with the one in the path, all or none, even across a crash. Each is an ordinary release, with its own number, fingerprint and `corrections`, and they have the same `note` and `released_at`. One whose draft is already its latest release is skipped. The reply's `also` lists `{territory, number}` for those that were released, in the order given, and is left out if the request had none.

**Each has to put just the same on the screen as the draft whose fingerprint is sent,** since the producer only releases what they saw. Its allotted frames and its conditions may differ. If its names, their order or their times do, the request gets 409 `draft_changed`, and that territory has to be released by itself. After that it's skipped.

It's 400 for more than 20 codes, a code twice, the code in the path, or one that the film doesn't have (`unknown_territory`). If the territory in the path is refused, even as `already_released`, that's the reply. Otherwise the first in `also` that can't be released gives the 409 that it would get by itself, with its code in `field` and at the start of the message. Whether the producer saw them is asked last.

## What's proved, and what's tested

The proofs take the libraries for storage and sign-in on trust, and say nothing of a request that panics, which saves nothing. Where they speak of the same name or role, **which spellings count as the same is only tested.**

**Proved of every route,** including any that's added later:
- When it's made, a release has each credit that's on record for its territory exactly once, spelled as recorded, and no other. It keeps every condition on record there, ends within the allotted frames, and draws no name or heading over another. With departments, the nearest heading above each name in the roll is its own.
- Each name in a release was proofed or waived. No two in one role have the same account, or the same name unless both have accounts.
- A release takes the next number, has the fingerprint of its own edition, and is never changed or removed.
- Only the producer releases, appoints coordinators, sets a territory or the running order, or waives a proof. Only a credit's contributor approves it. Apart from proofs and waivers, only a studio's coordinators change its credits and conditions, though the producer may appoint anyone, including themselves.
- A condition names credits that exist. Once it's in force in a territory, no other studio can end that, withdraw those credits, take them out of that territory, or change their roles or accounts. But a credit's own studio can still rename it, even to someone else's name, or give it an account if it has none.
- No film is started by an account that fails the check against `PRODUCERS`, and no credit is given a name, a surname or a role that fails the check that it can be seen. What passes those two checks is only tested.

**Proved of the functions that routes call.** That a route passes them the right things, and sends what they return, is only tested.
- An edition is arranged from just the credits and conditions that apply in its territory. `is_current` is true only if the release still meets those, and `awaiting_proof` has just the names that are neither proofed nor waived.
- The `edition` in a reply shows just the names, headings, sizes and times that were checked. Each credit and condition that a conflict lists has the studio that entered it.
- Each territory that's released from `also` has the same names, roles, headings, order, sizes and times as the one in the path.
- A contributor's list has all of their own credits and the conditions on those, and nothing else. They can always proof their own name, in any spelling that a name may have, and the reply depends on no other entry or condition, though how long it takes may.
- Otherwise only a film's staff can read what's in its territories, running order, credits, conditions and releases, apart from the store's own rules and indexes. `GET /films` lists only films that the caller has a part in.

**Checked as it runs.** The code that arranges an edition isn't proved, so every draft is put through a proved check of its credits, conditions, length and headings. Each change is checked for the quotas, that no studio enters the same person twice in a role, and that each role keeps its place.

**Only tested:**
- That the arrangement is a good one: names follow the running order, sizes and times are the least, cards are shared only as far as time demands, and a conflict is real and cites its causes. A model tries every edition of up to five credits, and every cutting of up to ten names. It shares the rules for who gets a card and that the roll isn't reordered, so a conflict is only real under those rules.
- The order of unlisted roles and of the alphabet, `unlisted_roles`, `overrides`, the list of corrections, and that a new running order or surname ends `is_current`.
- That valid requests are accepted, and which names, characters and running orders are refused.
- That the release is the draft whose fingerprint was sent, and that different editions have different fingerprints.
- Which territories in `also` are skipped or refused, that their rolls move at the speed that the producer saw, and that a request makes all of its releases or none.
- That an outsider or a contributor can't learn which other entries exist, or who the coordinators are.
- Races, crashes, the largest film, and data that earlier builds saved.

`stet prove --thorough` runs the proofs, and `stet prove --list-claims` gives their exact words. `stet test --thorough --scripts` runs the tests in src/, of which src/scenes/ call the routes, and the scripts in test/, which start the built server. slow/territories.stet is run by hand, as its first lines say.

## Opening it to the world

**First sign up the producers' accounts, and set `PRODUCERS`.** Anyone may sign up, so that contributors can proof from home, and whoever has a film can fill the machine: 40 releases of the largest take 2 GB of disk, or more with headings. The quotas bound a film, and not the machine.

`PRODUCERS=pat,lee` lists the accounts that may start a film, matched as at login, and anyone else gets 403. If it's unset anyone may, and if it's empty nobody may. A listed name that nobody has signed up goes to whoever takes it first, unless it has an `@`, and a name with a comma can't be listed. Films that exist are unaffected.

## Limits

A producer may have 20 films. A film may have 200 coordinators, 250 territories, 10,000 credits, 10,000 conditions, and 100 releases in each territory. A draft reports up to 20 conflicts, or fewer once they've cited 10,000 conditions.

### Names and roles

A name or a role is one line of up to 200 characters, at least one of which can be seen. Spaces, the characters that Unicode calls invisible, combining marks and U+2800, the braille blank, don't count as that. Any other character does, even if a font draws nothing for it. Control characters are refused, including those that change the direction of text, and the message says so. But a name, a surname, a role or a heading may have the direction marks U+200E, U+200F and U+061C, which are kept as typed, and are invisible characters for every other rule.

### Spellings that match

Two names, roles or headings are the same if they differ only in these ways. Each is kept and shown as it was typed.
- Case, the dot on i (i, ı, I and İ are one letter), and whether an accented letter is typed as one character or several.
- Accents on Greek letters, including breathings and the diaeresis.
- The kind of apostrophe: ' ’ ‘ or ʼ.
- Invisible characters, the kind and number of spaces, and any space at either end or beside a Han, kana or Hangul character.

**Other accents and spaces count.** So "Hùng" and "Hưng" are two people, as are "Jo Anne" and "Joanne". But so are "Zoë" and "Zoe", and unless their entries have the same account, both are released.

### The alphabet

Sorting an `alphabetical` department has these limits:
- There's one order for every language, that of Unicode's code points. So Å sorts as A and Ñ as N, Æ and Þ come after Z, each script stays together, and Chinese characters don't sort by their sound. A `surname` such as "Miyazaki" puts any name where it's wanted.
- The accents are the marks that scripts share, and the strokes of Đ, Ħ, Ł and Ø. Turkish ı is i, and ß is ss. A script's own marks count, such as Hindi's vowel signs and Hebrew's points. Full-width letters come after ordinary ones.
- Punctuation and spaces count, so O'Neill comes before Oakes. Only spaces divide words, so without a `surname`, "Jo de la Cruz" sorts by "Cruz", and "Al Day Jr." by "Jr.".

### Searches

Two of the searches for how to share cards are limited, each to 20 million steps:
- **Where `as_long_as` ties cards together,** the search for a cutting of the order. The order is always kept if some cutting fits without holding a tied name for longer than it would be with time to spare. The search may miss a cutting that needs more, and then names move, or the draft is `too_long`. It may also miss an earlier name's own card, as it has with 60 names in 30 tied pairs. Each try takes `card_rows` + 1 steps for each name on a card, and one for each order or equal time between two of them. Without ties, the order and who has their own card are exact for any number of names.
- **With more than 100 names on cards,** the search for further cuts. Trying one takes a step for each name on a card and each order or equal time between two of them, so it tries about 1,000 cuts in a chain of 10,000 names.

Where names would have to move, the search for the shortest way to share cards is also limited, so it may miss an edition that fits, as it has with 16 names on cards. The `too_long` message then says so, and gives a length that no way of sharing those cards can beat. `same_card_as` settles a card by hand.

### The largest releases

Other writers wait while the releases are checked and saved. For 21 territories with 10,000 names of ordinary length, that's 2 s of a 3 s request. With the longest names, roles and headings, the request takes 25 s and 4.5 GB of memory. The store gives up on a change that keeps other writers waiting for 10 s, and the request then gets 503 and releases nothing. After one that saves some 250 MB or more, the next write may get 500 `unsure`. So release a film of that size when nobody else is writing, or list fewer territories.

## Data from earlier builds

- Accounts whose names have an `@` still log in, keep their films and parts, and may be listed in `PRODUCERS`. But they can't be made a contributor or appointed as a coordinator, unless the name begins with the `@`, as `@ann` does. The refusal says that the person should sign up under another name, and is the same whether or not someone has that account.
- A running order that was saved when fewer spellings matched stays usable, with each role where it's first listed. Two departments whose headings didn't match then stay two departments.
- A film that was saved before unlisted roles kept their places takes those from its credits as they stood.
- A release that was made under older rules for ordering cards stays current, though the draft may differ. So does one whose unlisted roles are now in another order, if the film has no departments and had none then.
- An entry that's stored with a name or a role that can't be seen stays readable, and a PATCH of it has to mend that.
