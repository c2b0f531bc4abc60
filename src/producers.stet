// Who may start a film. Whoever runs the service decides, since a film can fill the machine.
import settings { Given }
import server/saved_state { Tx }

// The names of the accounts that may, or none if anyone may.
pub data Producers { names: List<Text>? }

pub fn Producers.from_settings() -> Producers {
  // `settings.list` takes an empty value for one that isn't set, which would let everyone in.
  if Env.get("PRODUCERS") is none { return Producers { names: none } }
  Producers { names: settings.list("PRODUCERS") else List<Text>() }
}

// Whether the member who is making this change may start a film.
pub fn include(tx: Tx) -> Bool {
  producers = Given<Producers>.get()
  names = producers.names else return true

  // Unlike `by_name`, this finds every account that can log in, even if its name has an @.
  names.any(name => tx.members.any_by_name(name)?.id == tx.user_id)
}
