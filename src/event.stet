// What the service decides, for the team to pass on to people and to the design tool.
import ./calendar { Day }
import ./pool { PersonId, Source }

pub type Event =
  | notice_given(person: PersonId, due: Day)
  | notice_withdrawn(person: PersonId)
  | downgraded(person: PersonId)
  | restored(person: PersonId, source: Source)
