// Finds twins: two entries that give one person the same role in one territory. Two studios may
// each promise the same credit. The second has to put its conditions on the first one's entry, or
// the name would be shown twice.
import server/private_rows { Reader }
import ./brief { Credit }
import ./conflict { Conflict }
import ./scope
import ./state { Entry, open, State }
import ./text_rules { label_key }

pub fn has_twin(state: State, reader: Reader, id: Str, entry: Entry) -> Bool {
  (film, role, name) = (reader.owner, label_key(entry.role), label_key(entry.name))
  var alike = state.credits.all_with_key(it => it.role_and_name, (film, role, name)).keys()
  if entry.contributor is some(account) {
    alike += state.credits.all_with_key(it => it.role_and_member, (film, role, account.id)).keys()
  }

  state.credits.get_all(alike).any(((key, row)) => {
    other = open(row, reader)
    key.1 != id
      and not are_namesakes(entry, other)
      and scope.overlap(entry.territories, other.territories)
  })
}

// Only their accounts can show that two people with one name are different people.
fn are_namesakes(a: Entry, b: Entry) -> Bool {
  a.contributor is some(one) and b.contributor is some(other) and one.id != other.id
}

spec fn billing_of(credit: Credit) -> (Text, Text) {
  (label_key(credit.role), label_key(credit.name))
}

spec fn account_of(state: State, reader: Reader, credit: Credit) -> Text? {
  state.entry(reader, credit.id)?.contributor?.id
}

// Whether two credits are for different roles or different people, by their accounts if both have
// one, and otherwise by their names.
spec fn are_told_apart(state: State, reader: Reader, a: Credit, b: Credit) -> Bool {
  if account_of(state, reader, a) is some(one) and account_of(state, reader, b) is some(other) {
    billing_of(a).0 != billing_of(b).0 or one != other
  } else {
    billing_of(a) != billing_of(b)
  }
}

pub spec fn are_absent(state: State, reader: Reader, credits: [Credit]) -> Bool {
  every j in 0..credits.size {
    every i in 0..j { are_told_apart(state, reader, credits[i], credits[j]) }
  }
}

// The twins among one territory's credits. A studio can't enter one, but a contributor can make one
// by correcting their name, since refusing that would tell them of the other entry. Stored entries
// may also be older than today's rule for which roles are the same.
pub fn among(state: State, reader: Reader, credits: [Credit]) -> List<Conflict> {
  claim result.is_empty() == are_absent(state, reader, credits)

  // The first credit with each role and name, and with each role and account.
  var firsts = Map<(Text, Text), Size>(), holders = Map<(Text, Text), Size>()
  var role_keys = Map<Text, Text>()  // since a key is slow to make, and most roles recur
  var found = List<Conflict>()
  for at, credit in credits {
    invariant every role, key in role_keys { key == label_key(role) }
    invariant every billing, i in firsts { i < at and billing_of(credits[i]) == billing }
    invariant every i in 0..at {
      firsts.get(billing_of(credits[i])) is some(first) and first <= i
    }

    invariant every (role, id), i in holders {
      i < at and billing_of(credits[i]).0 == role and account_of(state, reader, credits[i]) == id
    }

    invariant every i in 0..at {
      if account_of(state, reader, credits[i]) is some(id) {
        holders.has((billing_of(credits[i]).0, id))
      }
    }

    invariant found.is_empty() == every j in 0..at {
      every i in 0..j { are_told_apart(state, reader, credits[i], credits[j]) }
    }

    role = role_keys.get_or_insert_by(credit.role, () => label_key(credit.role))
    account = account_id(state, reader, credit)
    first = firsts.get_or_insert((role, label_key(credit.name)), at)
    if first != at and (account is none or account_id(state, reader, credits[first]) is none) {
      found.push(Conflict(:credited_twice, [first, at], []))
      if conflict.fill_a_report(found) { break }
    }

    holder = holders.get_or_insert((role, account else continue), at)
    if holder != at {
      found.push(Conflict(:account_twice, [holder, at], []))
      if conflict.fill_a_report(found) { break }
    }
  }

  found
}

fn account_id(state: State, reader: Reader, credit: Credit) -> Text? {
  claim result == account_of(state, reader, credit)

  // A release calls this for every credit while other writers wait, and `open` would copy the row.
  state.credits.read((reader.owner, credit.id), row => {
    entry = row.read(reader) else panic("a row is owned by the film in its key")
    copy entry.contributor?.id
  }) else panic("the credit is on record")
}
