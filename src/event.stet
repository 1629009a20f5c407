// What the service decides, for the team to pass on to people and to the design tool.
import ./calendar { Day }
import ./pool { PersonId, Source }

pub type Event =
  | imported(person: PersonId)  // They already had a license when they were loaded.
  | added(person: PersonId, source: Source)
  | notice_given(person: PersonId, due: Day)
  | notice_withdrawn(person: PersonId)
  | downgraded(person: PersonId)
  | restored(person: PersonId, source: Source)
  | licenses_changed(by: Int)      // by a reduction or by the contract's minimum
  | handed_back(person: PersonId)  // a downgrade that they chose
