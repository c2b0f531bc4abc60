// The rules that every change to the stored data has to follow, whichever route makes it.
// `State.rules` applies them. Those that look inside rows are lent a way to read any film, so a
// route that called them couldn't supply it.
import server/private_rows { Reader }
import server/saved_state { Tx }
import ./briefing
import ./dependents
import ./producers
import ./roles
import ./state { Entry, open, State }
import ./text_rules { can_be_seen, label_key }
import ./twins

// ## Films

pub fn films_keep_producer(before: State, after: State, member: Str) -> Bool {
  after.films.all_changes(before.films, (_, old_film, new_film) => {
    old_film is none and new_film?.producer == member
  })
}

pub fn listed_producers_start_films(before: State, after: State, tx: Tx) -> Bool {
  after.films.all_changes(
    before.films,
    (_, old_film, _) => old_film is not none or producers.include(tx),
  )
}

pub fn producer_appoints(before: State, after: State, member: Str) -> Bool {
  after.seats.all_changes(before.seats, ((film, _), _, _) => before.is_producer(film, member))
}

pub fn producer_allots(before: State, after: State, member: Str) -> Bool {
  after.territories.all_changes(before.territories, ((film, _), _, territory) => {
    before.is_producer(film, member) and territory?.owner == film
  })
}

pub fn producer_orders(before: State, after: State, member: Str) -> Bool {
  after.running_orders.all_changes(before.running_orders, (film, _, order) => {
    before.is_producer(film, member) and order?.owner == film
  })
}

// ## Credits

pub fn studio_edits_credits(
  before: State,
  after: State,
  member: Str,
  reader_for: fn(Str) -> Reader,
) -> Bool {
  after.credits.all_changes(before.credits, ((film, _), old_row, new_row) => {
    reader = reader_for(film)
    (was, now) = (old_row.map(row => open(row, reader)), new_row.map(row => open(row, reader)))
    is_studio_edit(before.studio_of(film, member), was, now)
      or (was is some(entry) and is_proofing(before, film, member, entry, now))
  })
}

pub fn new_labels_can_be_seen(before: State, after: State, reader_for: fn(Str) -> Reader) -> Bool {
  after.credits.all_changes(before.credits, ((film, _), old_row, new_row) => {
    reader = reader_for(film)
    (was, now) = (old_row.map(row => open(row, reader)), open(new_row else return true, reader))
    (was?.name == now.name or can_be_seen(now.name))
      and (was?.role == now.role or can_be_seen(now.role))
      and (now.surname is not some(surname) or was?.surname == surname or can_be_seen(surname))
  })
}

// Proofing is let through, or a contributor could learn of other entries by guessing at names. A
// twin that they make can't be released.
fn studios_enter_no_twins(
  before: State,
  after: State,
  member: Str,
  reader_for: fn(Str) -> Reader,
) -> Bool {
  after.credits.all_changes(before.credits, ((film, id), old_row, new_row) => {
    reader = reader_for(film)
    now = open(new_row else return true, reader)
    (old_row is some(row) and is_proofing(before, film, member, open(row, reader), now))
      or not twins.has_twin(after, reader, id, now)
  })
}

// A studio may keep a proof while the name and the person stay the same, but can't make one.
fn is_studio_edit(studio: Text?, was: Entry?, now: Entry?) -> Bool {
  if was is not none and was?.studio != studio { return false }
  entry = now else return true
  keeps_proof =
    was?.proof == entry.proof and was?.name == entry.name and was?.contributor == entry.contributor
  entry.studio == studio and (entry.proof is :waiting or keeps_proof)
}

fn is_proofing(state: State, film: Str, member: Str, was: Entry, now: Entry?) -> Bool {
  entry = now else return false
  match entry.proof {
    :waiting => false
    :approved => was.contributor?.id == member
      and entry == Entry { ..was, name: entry.name, proof: :approved }
    :waived => state.is_producer(film, member) and entry == Entry { ..was, proof: :waived }
  }
}

// ## Roles

fn roles_keep_places(before: State, after: State, reader_for: fn(Str) -> Reader) -> Bool {
  after.credits.all_changes(before.credits, ((film, _), old_row, new_row) => {
    reader = reader_for(film)
    was = old_row.map(row => open(row, reader).role)
    now = new_row.map(row => open(row, reader).role)
    was == now or [was, now].all(role => keeps_place(before, after, reader, role else return true))
  })
    and after.role_places.all_changes(before.role_places, ((film, _, _), old_row, new_row) => {
      reader = reader_for(film)
      [old_row, new_row].all(row => {
        keeps_place(before, after, reader, open(row else return true, reader).role)
      })
    })
}

fn keeps_place(before: State, after: State, reader: Reader, role: Str) -> Bool {
  key = label_key(role)
  (was, now) = (roles.place_of(before, reader, key), roles.place_of(after, reader, key))
  if roles.holder_count(after, reader, key) == 0 { now is none } else { was is none or was == now }
}

// ## Conditions

pub fn studio_edits_conditions(
  before: State,
  after: State,
  member: Str,
  reader_for: fn(Str) -> Reader,
) -> Bool {
  after.conditions.all_changes(before.conditions, ((film, _), old_row, new_row) => {
    (reader, studio) = (reader_for(film), before.studio_of(film, member))
    (was, now) = (old_row.map(row => open(row, reader)), new_row.map(row => open(row, reader)))
    (was is none or was?.studio == studio) and (now is none or now?.studio == studio)
  })
}

pub fn conditions_name_credits(before: State, after: State, reader_for: fn(Str) -> Reader) -> Bool {
  after.conditions.all_changes(before.conditions, ((film, _), _, new_row) => {
    clause = open(new_row else return true, reader_for(film))
    after.credits.has((film, clause.credit))
      and after.credits.has((film, clause.term.other() else clause.credit))
  })
}

pub fn conditions_keep_credits(before: State, after: State, reader_for: fn(Str) -> Reader) -> Bool {
  after.credits.all_changes(before.credits, ((film, id), _, new_row) => {
    new_row is not none or not dependents.has_any(after, reader_for(film), id)
  })
}

pub fn conditions_keep_scopes(before: State, after: State, reader_for: fn(Str) -> Reader) -> Bool {
  after.credits.all_changes(before.credits, ((film, id), old_row, new_row) => {
    reader = reader_for(film)
    was = open(old_row else return true, reader).territories
    now = open(new_row else return true, reader).territories
    was == now or not dependents.are_stranded(after, reader, id, was, now)
  })
}

pub fn conditions_keep_people_and_roles(
  before: State,
  after: State,
  reader_for: fn(Str) -> Reader,
) -> Bool {
  after.credits.all_changes(before.credits, ((film, id), old_row, new_row) => {
    reader = reader_for(film)
    was = open(old_row else return true, reader)
    now = open(new_row else return true, reader)
    not dependents.lose_their_person(after, reader, id, was, now)
      and not dependents.lose_their_role(after, reader, id, was, now)
  })
}

// A condition that's in force in a territory stays so, word for word, unless the member is one of
// its studio's coordinators.
pub spec fn keeps_others_promises(
  before: State,
  after: State,
  member: Str,
  reader: Reader,
) -> Bool {
  every id: Text {
    every code: Text {
      if dependents.is_in_force(before, reader, id, code)
          and before.clause(reader, id)?.studio
            != before.seats.row((reader.owner, member))?.studio {
        dependents.is_in_force(after, reader, id, code)
          and after.clause(reader, id) == before.clause(reader, id)
      }
    }
  }
}

spec fn has_same_person(before: State, after: State, reader: Reader, credit: Str) -> Bool {
  if before.entry(reader, credit)?.contributor is some(account) {
    after.entry(reader, credit)?.contributor?.id == account.id
  }
}

// A condition stays about the same accounts, unless the member is one of its studio's coordinators.
// Or else its person would lose their credit, and whoever got that would be shown their terms.
pub spec fn keeps_others_people(before: State, after: State, member: Str, reader: Reader) -> Bool {
  every id: Text {
    if before.clause(reader, id) is some(clause)
        and clause.studio != before.seats.row((reader.owner, member))?.studio {
      has_same_person(before, after, reader, clause.credit)
        and has_same_person(before, after, reader, clause.term.other() else clause.credit)
    }
  }
}

spec fn has_same_role(before: State, after: State, reader: Reader, credit: Str) -> Bool {
  if before.entry(reader, credit) is some(was) {
    after.entry(reader, credit) is some(now)
      and (now.role == was.role or label_key(now.role) == label_key(was.role))
  }
}

// A condition stays about the same roles, unless the member is one of its studio's coordinators.
// Or else the card that was promised to a director could go to a caterer.
pub spec fn keeps_others_roles(before: State, after: State, member: Str, reader: Reader) -> Bool {
  every id: Text {
    if before.clause(reader, id) is some(clause)
        and clause.studio != before.seats.row((reader.owner, member))?.studio {
      has_same_role(before, after, reader, clause.credit)
        and has_same_role(before, after, reader, clause.term.other() else clause.credit)
    }
  }
}

// ## Releases

pub fn releases_are_fixed(before: State, after: State) -> Bool {
  after.releases.all_old_rows(before.releases, _ => false)
    and after.editions.all_old_rows(before.editions, _ => false)
}

pub fn producer_releases(before: State, after: State, member: Str) -> Bool {
  after.releases.all_changes(before.releases, (key, _, _) => {
    before.is_producer(key.0, member) and after.editions.has(key)
  }) and after.editions.all_changes(before.editions, (key, _, _) => after.releases.has(key))
}

pub fn releases_are_sound(before: State, after: State, reader_for: fn(Str) -> Reader) -> Bool {
  after.editions.all_changes(before.editions, ((film, code, _), _, new_row) => {
    reader = reader_for(film)
    released = open(new_row else return true, reader)
    briefing.is_met_by(after, reader, code, released)
      and briefing.awaiting_proof(after, reader, released.lines).is_empty()
      and twins.among(after, reader, released.credits()).is_empty()
  })
}

pub fn releases_are_labeled(before: State, after: State, reader_for: fn(Str) -> Reader) -> Bool {
  after.releases.all_changes(before.releases, (key, _, new_row) => {
    (film, code, number) = key
    reader = reader_for(film)
    release = open(new_row else return true, reader)
    released = open(after.editions.get(key) else return false, reader)
    before.releases.count_under((film, code)) < number <= after.releases.count_under((film, code))
      and release.fingerprint == released.fingerprint()
  })
}

// ## Refusals

pub const max_releases = 100  // in each territory

// These rules aren't proved of every route. An honest request may break one that has a message, and
// gets 409. Put any new one here, where privacy.stet proves that it never refuses a contributor.
pub fn guard_requests(before: State, after: State, reader_for: fn(Str) -> Reader, edit tx: Tx) {
  tx.guard_rule(
    "no studio credits someone twice for one role in one territory",
    studios_enter_no_twins(before, after, tx.user_id, reader_for),
    message: "That person already has this role in one of these territories.",
  )

  tx.guard_rule(
    "a role keeps its place for just as long as a credit has it",
    roles_keep_places(before, after, reader_for),
  )

  guard_quotas(before, after, edit tx)
}

spec fn only_edits_credits(before: State, after: State) -> Bool {
  identical(after, State { ..before, credits: after.credits }) and every key: (Text, Text) {
    if after.credits.row(key) is not none { before.credits.row(key) is not none }
  }
}

fn guard_quotas(before: State, after: State, edit tx: Tx) {
  claim if only_edits_credits(before, after) and (old tx).broken_rule is none {
    tx.broken_rule is none
  }

  State {
    films,
    seats,
    territories,
    credits,
    conditions,
    releases,
    running_orders: _,
    role_places: _,
    editions: _,
  } = after

  member = copy tx.user_id
  tx.guard_rule(
    "films per producer",
    films.all_changes(before.films, (_, _, _) => films.count_by(it => it.producer, member) <= 20),
    message: "A producer may have 20 films.",
  )

  tx.guard_rule(
    "coordinators per film",
    seats.all_changes(before.seats, ((film, _), _, _) => seats.count_under(film) <= 200),
    message: "A film may have 200 coordinators.",
  )

  tx.guard_rule(
    "territories per film",
    territories.all_changes(
      before.territories,
      ((film, _), _, _) => territories.count_under(film) <= 250,
    ),
    message: "A film may have 250 territories.",
  )

  tx.guard_rule(
    "credits per film",
    credits.all_changes(before.credits, ((film, _), old_row, _) => {
      old_row is not none or credits.count_under(film) <= 10_000
    }),
    message: "A film may have 10,000 credits.",
  )

  tx.guard_rule(
    "conditions per film",
    conditions.all_changes(
      before.conditions,
      ((film, _), _, _) => conditions.count_under(film) <= 10_000,
    ),
    message: "A film may have 10,000 conditions.",
  )

  // This has no message, since `releases.must_have_room` refuses an honest request first.
  tx.guard_rule(
    "releases per territory",
    releases.all_changes(
      before.releases,
      ((film, code, _), _, _) => releases.count_under((film, code)) <= max_releases,
    ),
  )
}
