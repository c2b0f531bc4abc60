// The stored data. rules.stet has the rules that every change to it has to follow.
import server/private_rows { Private, read_as, Reader }
import server/saved_state { Tx }
import server/store
import ./brief { Term, Territory }
import ./departments { RunningOrder }
import ./edition { Edition }
import ./rules
import ./scope { Codes }
import ./text_rules { Label, label_key }

pub data Film { title: Label, producer: Text }
pub data FilmIndexes { producer: store.Index<Text> }

pub FilmIndexes is store.Indexes<Text, Film> {
  fn add_keys(edit self, _id: Text, film: Film) { @producer.add(film.producer) }
}

// A coordinator's place on a film.
pub data Seat { account: Text, studio: Label }
pub data SeatIndexes { member: store.Index<Text> }

pub SeatIndexes is store.Indexes<(Text, Text), Seat> {
  fn add_keys(edit self, key: (Text, Text), _seat: Seat) { @member.add(key.1) }
}

pub data Account { id: Text, name: Text }

// A name is approved by its contributor. Or else the producer may waive that.
pub type Proof = waiting | approved | waived

// A credit that a studio has promised.
pub data Entry {
  studio: Text,
  name: Label,
  role: Label,
  contributor: Account?,
  territories: Codes?,
  proof: Proof = :waiting,
  surname: Label? = none,  // what to sort the name by, in place of its last word
}

pub data EntryIndexes {
  contributor: store.Index<(Text, Text)>,  // by member and film
  role: store.Index<(Text, Text)>,
  role_and_name: store.Index<(Text, Text, Text)>,
  role_and_member: store.Index<(Text, Text, Text)>,
}

pub EntryIndexes is store.Indexes<(Text, Text), Private<Entry>> {
  fn add_keys(edit self, key: (Text, Text), stored: Private<Entry>) {
    // This spares the proofs in access.stet a long search through the other keys.
    spec member = stored.read(read_as(stored.owner))?.contributor?.id
    claim every pair: (Text, Text) {
      @contributor.has(pair)
        == ((old @contributor).has(pair) or (member == pair.0 and key.0 == pair.1))
    }

    entry = stored.read_for_index(@contributor)
    (film, role) = (key.0, label_key(entry.role))
    @role.add((film, role))
    @role_and_name.add((film, role, label_key(entry.name)))
    if entry.contributor is some(account) {
      @contributor.add((account.id, film))
      @role_and_member.add((film, role, account.id))
    }
  }
}

// A role whose place among the others is stored. roles.stet says which are.
pub data PlacedRole { role: Label }
pub data PlacedRoleIndexes { role: store.Index<(Text, Text)> }

pub PlacedRoleIndexes is store.Indexes<(Text, Text, Int), Private<PlacedRole>> {
  fn add_keys(edit self, key: (Text, Text, Int), stored: Private<PlacedRole>) {
    @role.add((key.0, label_key(stored.read_for_index(@role).role)))
  }
}

// A condition that a studio has agreed to. It may be on a credit that another studio entered.
pub data Clause { studio: Text, credit: Text, term: Term, territories: Codes? }

// By film, and then by the credit that it's on, or the other one that its term names.
pub data ClauseIndexes { credit: store.Index<(Text, Text)>, other: store.Index<(Text, Text)> }

pub ClauseIndexes is store.Indexes<(Text, Text), Private<Clause>> {
  fn add_keys(edit self, key: (Text, Text), stored: Private<Clause>) {
    @credit.add((key.0, stored.read_for_index(@credit).credit))
    if stored.read_for_index(@other).term.other() is some(id) { @other.add((key.0, id)) }
  }
}

pub data Release { at: Moment, fingerprint: Text, note: Label? }

// Every key begins with a film's id, and that film is the owner of a `Private` row.
pub type State {
  pub films: store.Table<Text, Film, store.InMemory, FilmIndexes> = store.Table(),
  pub seats: store.Table<(Text, Text), Seat, store.InMemory, SeatIndexes> = store.Table(),
  pub territories: store.Table<(Text, Text), Private<Territory>> = store.Table(),
  pub running_orders: store.Table<Text, Private<RunningOrder>> = store.Table(),
  pub credits: store.Table<(Text, Text), Private<Entry>, store.InMemory, EntryIndexes> =
    store.Table(),
  pub conditions: store.Table<(Text, Text), Private<Clause>, store.InMemory, ClauseIndexes> =
    store.Table(),

  // By film, and then by the two parts of a `roles.Place`.
  pub role_places: store.Table<(
    Text,
    Text,
    Int,
  ), Private<PlacedRole>, store.InMemory, PlacedRoleIndexes> = store.Table(),

  // These two are by film, territory and number. Editions are large and kept for good.
  pub releases: store.Table<(Text, Text, Int), Private<Release>> = store.Table(),
  pub editions: store.Table<(Text, Text, Int), Private<Edition>, store.OnDisk> = store.Table(),
}

pub State is store.Tables

pub const database = saved_state.Database<State>.new()

pub fn open<T: Copy + Owned>(stored: Private<T>, reader: Reader) -> T {
  stored.read(reader) else panic("a row is owned by the film in its key")
}

// For claims: a credit or a condition of the reader's film.
pub spec fn State.entry(self, reader: Reader, id: Str) -> Entry? {
  @credits.row((reader.owner, id))?.read(reader)
}

pub spec fn State.clause(self, reader: Reader, id: Str) -> Clause? {
  @conditions.row((reader.owner, id))?.read(reader)
}

pub fn State.is_producer(self, film: Str, member: Str) -> Bool {
  // The rules and the routes both call this and the next, so only these claims would show a slip.
  claim result == (@films.row(film) is some(row) and row.producer == member)

  @films.get(film)?.producer == member
}

// Returns none unless the member is one of the film's coordinators.
pub fn State.studio_of(self, film: Str, member: Str) -> Text? {
  claim result == @seats.row((film, member))?.studio

  @seats.get((film, member))?.studio
}

pub State is saved_state.Stored {
  keeps_members = true

  fn rules(before: State, after: State, edit tx: Tx) {
    // A new table won't compile until it's listed here.
    State {
      films: _,
      seats: _,
      territories: _,
      running_orders: _,
      credits: _,
      conditions: _,
      role_places: _,
      releases: _,
      editions: _,
    } = after

    member = copy tx.user_id
    kept_producers = tx.keeps_rule(
      "a film stays with the producer who started it",
      rules.films_keep_producer(before, after, member),
    )
    proved require kept_producers

    kept_founders = tx.keeps_rule(
      "only an account in PRODUCERS starts a film",
      rules.listed_producers_start_films(before, after, tx),
    )
    proved require kept_founders

    kept_seats = tx.keeps_rule(
      "only the producer appoints coordinators",
      rules.producer_appoints(before, after, member),
    )
    proved require kept_seats

    kept_territories = tx.keeps_rule(
      "only the producer sets a territory, and none is removed",
      rules.producer_allots(before, after, member),
    )
    proved require kept_territories

    kept_orders = tx.keeps_rule(
      "only the producer sets the running order",
      rules.producer_orders(before, after, member),
    )
    proved require kept_orders

    kept_credits = tx.keeps_rule(
      "only its studio changes a credit, apart from proofing",
      rules.studio_edits_credits(before, after, member, film => read_as(film)),
    )
    proved require kept_credits

    kept_visible = tx.keeps_rule(
      "a credit is only given a name, a surname or a role that can be seen",
      rules.new_labels_can_be_seen(before, after, film => read_as(film)),
    )
    proved require kept_visible

    kept_conditions = tx.keeps_rule(
      "only its studio changes a condition",
      rules.studio_edits_conditions(before, after, member, film => read_as(film)),
    )
    proved require kept_conditions

    kept_dependents = tx.keeps_rule(
      "a credit stays while a condition depends on it",
      rules.conditions_keep_credits(before, after, film => read_as(film)),
    )
    proved require kept_dependents

    kept_scopes = tx.keeps_rule(
      "a credit stays in the territories where a condition depends on it",
      rules.conditions_keep_scopes(before, after, film => read_as(film)),
    )
    proved require kept_scopes

    kept_people = tx.keeps_rule(
      "a credit keeps its contributor and role while another studio's condition depends on it",
      rules.conditions_keep_people_and_roles(before, after, film => read_as(film)),
    )
    proved require kept_people

    // The harms that the last four rules are against, without reference to how they test for it.
    if not tx.skips_proof {
      proved require every film: Text {
        rules.keeps_others_promises(before, after, member, read_as(film))
      }

      proved require every film: Text {
        rules.keeps_others_people(before, after, member, read_as(film))
      }

      proved require every film: Text {
        rules.keeps_others_roles(before, after, member, read_as(film))
      }
    }

    kept_references = tx.keeps_rule(
      "a condition names credits that exist",
      rules.conditions_name_credits(before, after, film => read_as(film)),
    )
    proved require kept_references

    kept_fixed = tx.keeps_rule("a release never changes", rules.releases_are_fixed(before, after))
    proved require kept_fixed

    kept_releaser = tx.keeps_rule(
      "only the producer releases, and a release has one edition",
      rules.producer_releases(before, after, member),
    )
    proved require kept_releaser

    kept_sound = tx.keeps_rule(
      "a release meets its brief, and its names are proofed and distinct",
      rules.releases_are_sound(before, after, film => read_as(film)),
    )
    proved require kept_sound

    kept_in_turn = tx.keeps_rule(
      "a release has the next number, and its edition's fingerprint",
      rules.releases_are_labeled(before, after, film => read_as(film)),
    )
    proved require kept_in_turn

    rules.guard_requests(before, after, film => read_as(film), edit tx)
  }
}
