// What the service decides, for the team to pass on to people and to the design tool.
import ./calendar { Day }
import ./pool { Answer, PersonId, Source }

pub type Event =
  | imported(person: PersonId)  // They already had a license when they were loaded.
  | added(person: PersonId, source: Source)
  | notice_given(person: PersonId, due: Day)
  | notice_withdrawn(person: PersonId)
  | downgraded(person: PersonId)
  | restored(person: PersonId, source: Source)
  | licenses_changed(by: Int)      // by a reduction or by the contract's minimum
  | handed_back(person: PersonId)  // a downgrade that they chose

// Returns what there is to publish about a grant of a license.
pub fn event_for(person: PersonId, answer: Answer) -> Event? {
  match answer {
    :already_editor => none
    :notice_withdrawn => Event.notice_withdrawn(person)
    :restored(source) => Event.restored(person, source)
  }
}
