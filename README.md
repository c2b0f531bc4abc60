# Credits for a Coproduction

An HTTP service that builds and releases an animated film's credits for each territory. The studios' coordinators enter names, roles and what their contracts promise. The service arranges title cards and a roll within each territory's running time, or explains the conflicts. Contributors proof their own names, and the producer releases each edition and any later corrections.

## Running it

    stet build
    tmp/main

It listens on 127.0.0.1:8080 and saves in data/. Set `HOST`, `PORT` or `DATA` to change that. Here one person takes a film from nothing to a release:

```sh
field() { python3 -c "import json, sys; print(json.load(sys.stdin)['$1'])"; }
token=$(curl -s 127.0.0.1:8080/join --json '{"name":"pat","password":"a long password"}' | field token)
call() { curl -s -X "$1" "127.0.0.1:8080$2" -H "Authorization: Bearer $token" ${3:+--json "$3"}; echo; }

film=/films/$(call POST /films '{"title":"Moon Fox"}' | field id)
call PUT $film/coordinators/pat '{"studio":"North"}'
call PUT $film/territories/FR '{"frames":2400}'

credit=$(call POST $film/credits '{"name":"Pat Roi","role":"Director","contributor":"pat"}' | field id)
call POST $film/conditions '{"credit":"'$credit'","term":{"kind":"alone"}}'
call PUT $film/my-credits/$credit/proof '{"name":"Pat Roy"}'

fingerprint=$(call GET $film/territories/FR/draft | field fingerprint)
call POST $film/territories/FR/releases '{"fingerprint":"'$fingerprint'"}'
call GET $film/territories/FR/releases/1
```

## Routes

`POST /join` and `POST /login` take a `name` and a `password`, and return a bearer `token`. `POST /logout` ends it. A write may have an `idempotency-key` header, which makes it safe to retry. An error is `{"error": code, "message": text}`.

Any member may start a film with `POST /films {title}`, and is then its producer. `GET /films` lists the films that they have a part in. The routes below begin with `/films/:film`, and "staff" means the producer and the coordinators.

| Route | Who | Body, or what it does |
|-|-|-|
| `GET /coordinators` | staff | |
| `PUT`, `DELETE /coordinators/:account` | producer | `{studio}` |
| `GET /territories` | staff | |
| `PUT /territories/:code` | producer | `{frames}`, and any of the settings below. A code looks like `FR` or `CA-QC` |
| `GET /credits`, `GET /conditions` | staff | Pages take `limit`, and `from`, which is the last page's `next` |
| `POST /credits` | coordinator | `{name, role, contributor?, territories?}`. `contributor` is an account's name |
| `PATCH`, `DELETE /credits/:id` | its studio | Any of the same fields |
| `POST /conditions` | coordinator | `{credit, term, territories?}` |
| `DELETE /conditions/:id` | its studio | |
| `GET /my-credits` | contributor | Their own credits, and the conditions on them |
| `PUT /my-credits/:id/proof` | contributor | `{name}` approves the name, in that spelling |
| `PUT /credits/:id/waiver` | producer | `{name}` waives the proof, for someone who can't give one |
| `GET /territories/:code/draft` | staff | See Drafts |
| `POST /territories/:code/releases` | producer | `{fingerprint, note?}` releases that draft, if it's still current and nobody is `awaiting_proof` |
| `GET /territories/:code/releases` | staff | |
| `GET /territories/:code/releases/:number` | staff | The `edition`, its `corrections` to the one before, and `is_current`: whether it meets today's credits and conditions, with the territory's settings unchanged |

A credit or a condition with no `territories` applies in all of them. A producer may have 20 films. A film may have 200 coordinators, 250 territories, 10,000 credits, 10,000 conditions, and 100 releases in each territory. A name or a role is one line of up to 200 characters.

## Terms

A term is an object such as `{"kind":"before","other":"<credit id>"}`.

| `kind` | Other field | The credit |
|-|-|-|
| `on_card` | | is on a title card |
| `alone` | | has a title card to itself |
| `first`, `last` | | is the first, or the last, name on the title cards |
| `before` | `other` | is shown earlier than the other, or above it on the same card |
| `same_card_as` | `other` | shares a title card with the other |
| `as_long_as` | `other` | is on screen exactly as long as the other |
| `min_frames` | `frames` | is on screen at least that long |
| `min_size` | `size` | is at least that many rows tall, from 1 to 4 |
| `as_large_as` | `other` | is at least as tall as the other |

## Drafts

Title cards come first, and then the roll. A credit gets a card only if a term asks for one, if it needs more time than the roll gives, or if it has to come before a credit on a card or last as long as one. Sizes and times are the least that the terms allow. Where they leave the order open, credits are grouped by role, in the order of entry. Cards are shared only where that was promised, or if the edition wouldn't fit otherwise.

| Territory's setting | Default | Meaning |
|-|-|-|
| `frames` | | allotted to the whole of the credits, up to 1,000,000 |
| `min_card_frames` | 72 | the least time that a card is held |
| `card_rows` | 4 | the room on a card |
| `roll_row_frames` | 6 | the time that the roll takes to move up one row |
| `roll_screen_frames` | 120 | the time that a line takes to cross the screen |

A draft whose `status` is `arranged` has the `edition`, with each name's start, frames and size. It also has a `fingerprint`, the credits `awaiting_proof`, and its `corrections` to the latest release: the credits added, removed, or changed in name or role.

A draft that's `in_conflict` has up to 20 `conflicts`. Each has a `message`, and lists the credits and the conditions involved, with their studios. Its `kind` is `credited_twice`, if a contributor's correction gave two entries the same name and role. Otherwise it's `order_loop`, `not_alone`, `card_overfull`, or, once those are settled, `too_long`, whose `needed_frames` would be enough. The search for the shortest way to share cards is limited, so with dozens of them it may miss an edition that fits. The message then says so, and gives a length that no arrangement can beat. `same_card_as` settles a card by hand.

## What's proved, and what's tested

**Proved,** taking the store's library on trust:
- Any edition that passes the service's check has each credit of the territory's brief exactly once, spelled as recorded, and nobody else. It keeps every term in the brief, ends within the allotted frames, and draws no name over another.
- A territory's brief has its settings, all of the film's credits and conditions that apply there, and no other credits.
- The lookups that serve a contributor give only their own credits and the conditions on those. Apart from the store's own rules and indexes, anything else in a film's territories, credits, conditions and releases can be read only for its producer and coordinators.

**Checked at run time:** the code that arranges an edition isn't proved, so that check is run on every draft, and again in the change that saves a release. Every change is also checked for who may make it, that a released name was proofed or waived, and that no release is altered.

**Only tested:** that a reported conflict is real, and that the conditions it cites cause it, against a model that tries every edition of up to five credits. So are turning an edition into cards and a roll in JSON, the list of corrections, the fingerprint, refusing duplicates, what each route sends to whom, races, and crashes. test/run.stet takes a film of 10,000 credits through the built server.
