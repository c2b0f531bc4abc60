// The film's one order for roles that no department lists. A role has its place from the first
// credit to have it. That's its earliest credit, until one leaves the role or is moved into it, so
// only then is the place stored. Films that were saved before there were places need no upgrade.
import server/private_rows { Private, Reader }
import ./brief { Credit }
import ./state { PlacedRole, State }
import ./text_rules { Label, label_key }

// The id of the credit that a role has its place from, and a number that's lower for the older of
// two such roles. Ids sort in the order of entry.
pub data Place is Ordered { credit: Text, turn: Int }

// Returns none if the film has no role with this `label_key`.
pub fn place_of(state: State, reader: Reader, key: Str) -> Place? {
  if stored_at(state, reader, key) is some((_, credit, turn)) { return Place { credit, turn } }
  earliest = state.credits.all_with_key(it => it.role, (reader.owner, key)).limit(1).keys()
  Place { credit: (try earliest.first()).1, turn: 0 }
}

fn stored_at(state: State, reader: Reader, key: Str) -> (Text, Text, Int)? {
  state.role_places.all_with_key(it => it.role, (reader.owner, key)).limit(1).keys().first()
}

pub fn holder_count(state: State, reader: Reader, key: Str) -> Int {
  state.credits.count_by(it => it.role, (reader.owner, key))
}

// The keys of these credits' roles, by their places. The credits have to be on record.
pub fn keys_by_place(state: State, reader: Reader, credits: [Credit]) -> List<Text> {
  as_typed = Set.of(credits.map(credit => credit.role[..]))
  keys = Set.of(as_typed.map(role => label_key(role)))
  keys
    .map(key => (place_of(state, reader, key) else panic("a credit has the role"), copy key))
    .sorted()
    .map(((_, key)) => key)
}

// Call this before the credit `id` is withdrawn, which makes `now` none, or is given another role.
pub fn keep_places(edit state: State, reader: Reader, id: Str, was: Label, now: Label?) {
  claim identical(state, State { ..old state, role_places: state.role_places })

  left = label_key(was)
  if now.map(role => label_key(role)) == left { return }
  if holder_count(state, reader, left) > 1 {
    store_place(edit state, reader, id, was)
  } else if stored_at(state, reader, left) is some(row) {
    state.role_places.remove(row)
  }

  if now is some(role) { store_place(edit state, reader, id, role) }
}

// A role that's new to the film takes its place from the credit `id`.
fn store_place(edit state: State, reader: Reader, id: Str, role: Label) {
  (film, key) = (reader.owner, label_key(role))
  if stored_at(state, reader, key) is not none { return }
  place = place_of(state, reader, key) else {
    older = state.role_places.all().under((film, id)).reversed().limit(1).keys()
    Place { credit: id, turn: (older.first()?.2 else 0) + 1 }
  }

  state.role_places.insert((film, place.credit, place.turn), Private(film, PlacedRole { role }))
}
