// The paid licenses, and who holds them. The live service and a replay both change them only
// through the methods here.
//
// Someone who has been added gets a license in one of three ways, which differ in what they record:
// - `grant_request` starts their idle days again, and ends an absence that has begun.
// - `grant_fresh_start` only starts their idle days again.
// - `grant_for_library` does neither.
import server/store
import ./calendar { Day }

const id_bytes = ascii_set("abcdefghijklmnopqrstuvwxyz0123456789.-_+@")

// Upper case is refused, so that two spellings of an address can't be two people.
pub type PersonId = Text where is_id(it), "must be 1 to 100 of a-z, 0-9 and .-_+@"

fn is_id(text: Str) -> Bool {
  1 <= text.size <= 100 and text.bytes.all(byte => id_bytes.has(byte))
}

// The people who maintain one shared library. Those who hold a license are its editors.
pub type Maintainers = Set<PersonId>

pub data Notice { given: Day, due: Day } where given < due

// A viewer keeps the notice under which they were downgraded, or the day that they handed back.
pub type Access = editor | on_notice(Notice) | viewer(Notice) | handed_back(Day)

pub data Seat {
  since: Day,             // when they first held a license
  asked_on: Day? = none,  // when they last asked to keep it or to have it back
  access: Access = :editor,
  renewed_on: Day? = none,  // their last fresh start. It's stored under this name.
}

pub fn Seat.is_editor(self) -> Bool { @access is :editor | :on_notice(_) }

pub type Source = reused | bought

pub type Pool {
  pub readonly seats: Map<PersonId, Seat> = Map(),
  pub readonly editors: Size = 0,
  pub readonly held: Size = 0,     // the licenses taken on and not yet given up
  pub readonly minimum: Size = 0,  // the licenses that the contract charges for in any case
}
  claim @editors == @seats.values().count(seat => seat.is_editor())

  // Every editor has a license.
  claim @editors <= @held

pub Pool is store.Row

pub fn Pool.new() -> Pool { Pool {} }

// Returns a pool with a license for each of these editors, and no others. A replay starts from one.
pub fn Pool.of(take seats: Map<PersonId, Seat>) -> Pool {
  editors = seats.values().count(seat => seat.is_editor())
  Pool { seats, editors, held: editors }
}

// The number of licenses that are paid for.
pub fn Pool.licenses(self) -> Size { max(@held, @minimum) }

pub fn Pool.free(self) -> Int { @licenses() - @editors }

pub fn Pool.is_editor(self, person: PersonId) -> Bool {
  @seats.get(person) is some(seat) and seat.is_editor()
}

// They're a viewer because they handed back on that day or later.
pub fn Pool.has_handed_back_since(self, person: PersonId, day: Day) -> Bool {
  @seats.get(person)?.access is some(:handed_back(handed_on)) and handed_on >= day
}

pub fn Pool.has_editor(self, library: Maintainers) -> Bool {
  library.any(person => @is_editor(person))
}

// An editor who is away can't look after a library.
pub fn Pool.has_editor_here(self, library: Maintainers, away: Set<PersonId>) -> Bool {
  library.any(person => @is_editor(person) and not away.has(person))
}

pub fn Pool.has_maintainer_here(self, library: Maintainers, away: Set<PersonId>) -> Bool {
  library.any(person => @seats.has(person) and not away.has(person))
}

pub fn Pool.only_editor(self, library: Maintainers) -> PersonId? {
  claim every person: PersonId { (result == some(person)) == @is_only_editor(person, library) }

  only_one(library, person => @is_editor(person))
}

// Returns whom the policy has to spare for a library: its only editor, or else its only editor who
// isn't away.
pub fn Pool.needed_editor(self, library: Maintainers, away: Set<PersonId>) -> PersonId? {
  claim every person: PersonId {
    (result == some(person)) == @is_needed(person, library, away)
  }

  only = @only_editor(library)
  if only is not none or away.is_empty() { return only }
  only_one(library, person => @is_editor(person) and not away.has(person))
}

// Returns the maintainer who passes a test, if just one does.
fn only_one(library: Maintainers, passes: fn(PersonId) -> Bool) -> PersonId? {
  claim if result is some(only) {
    library.has(only)
      and passes(only)
      and every other in library { other == only or not passes(other) }
  } else {
    every person in library {
      if passes(person) {
        any other in library { other != person and passes(other) }
      }
    }
  }

  var found: PersonId? = none
  for person in library {
    invariant if found is some(it) { library.has(it) and passes(it) and not _rest.has(it) }
    invariant every it in library { _rest.has(it) or not passes(it) or found == some(it) }

    if not passes(person) { continue }
    if found is not none { return none }
    found = person
  }

  found
}

pub spec fn Pool.is_only_editor(self, person: PersonId, library: Maintainers) -> Bool {
  library.has(person)
    and @is_editor(person)
    and every other in library { other == person or not @is_editor(other) }
}

// They're the library's only editor, or its only one who isn't away.
pub spec fn Pool.is_needed(
  self,
  person: PersonId,
  library: Maintainers,
  away: Set<PersonId>,
) -> Bool {
  library.has(person) and @is_editor(person) and every other in library {
    other == person or not @is_editor(other) or (away.has(other) and not away.has(person))
  }
}

// The library has an editor, unless none of its maintainers has joined.
pub spec fn Pool.serves(self, library: Maintainers) -> Bool {
  @has_editor(library) or every person in library { not @seats.has(person) }
}

// The library has an editor who isn't away, if it has such a maintainer.
pub spec fn Pool.looks_after(self, library: Maintainers, away: Set<PersonId>) -> Bool {
  @has_editor_here(library, away) or not @has_maintainer_here(library, away)
}

// Nobody has been added, and nobody has asked for their license.
pub spec fn keeps_people_and_requests(before: Pool, after: Pool) -> Bool {
  every person: PersonId {
    after.seats.has(person) == before.seats.has(person)
      and after.seats.get(person)?.asked_on == before.seats.get(person)?.asked_on
  }
}

// Nobody's seat has changed but the person's.
pub spec fn leaves_others_alone(before: Pool, after: Pool, person: PersonId) -> Bool {
  every other: PersonId {
    other == person or after.seats.get(other) == before.seats.get(other)
  }
}

// One more license is in use, and it was bought if and only if none was free.
spec fn took_one(before: Pool, after: Pool, source: Source) -> Bool {
  after.editors == before.editors + 1
    and (source is :bought) == (before.free() == 0)
    and after.licenses() == before.licenses() + if source is :bought { 1 } else { 0 }
}

// Nobody has lost a license or been given notice.
pub spec fn takes_nothing(before: Pool, after: Pool) -> Bool {
  every person: PersonId {
    after.seats.get(person)?.access == before.seats.get(person)?.access
      or after.seats.get(person)?.access is some(:editor)
  }
}

pub proof fn stays_served(before: Pool, after: Pool, library: Maintainers) {
  claim if takes_nothing(before, after) and before.serves(library) { after.serves(library) }
}

// No license has been given up, and nobody has been forgotten.
pub spec fn drops_nothing(before: Pool, after: Pool) -> Bool {
  after.held >= before.held
    and after.minimum == before.minimum
    and every person: PersonId { after.seats.has(person) or not before.seats.has(person) }
}

// Whoever's seat has changed is an editor with no notice, and free licenses went to them first.
pub spec fn only_gives(before: Pool, after: Pool) -> Bool {
  drops_nothing(before, after)
    and after.editors >= before.editors
    and (after.licenses() == before.licenses() or after.free() == 0)
    and every person: PersonId {
      after.seats.get(person) == before.seats.get(person)
        or after.seats.get(person)?.access is some(:editor)
    }
}

// Takes a free license, or else buys one, for someone who has none.
fn Pool.assign_license(edit self, person: PersonId, seat: Seat) -> Source {
  require not @is_editor(person)
  claim took_one(old self, self, result)

  source: Source = if @free() > 0 { :reused } else { :bought }
  @seats[person] = Seat { ..seat, access: :editor }
  @editors += 1
  @held = max(@held, @editors)
  source
}

pub type Answer = already_editor | notice_withdrawn | restored(Source)

// Makes a person an editor with no notice, and with the dates of `seat`.
fn Pool.make_editor(edit self, person: PersonId, seat: Seat) -> Answer {
  access = @seats[person].access
  if not @is_editor(person) { return :restored(@assign_license(person, seat)) }
  @seats[person] = Seat { ..seat, access: :editor }
  if access is :editor { :already_editor } else { :notice_withdrawn }
}

// Adds a person as an editor.
pub fn Pool.add(edit self, person: PersonId, since: Day) -> Source {
  require not @seats.has(person)
  claim took_one(old self, self, result) and @is_editor(person)

  @assign_license(person, Seat { since })
}

// Records that a person has held a license since an earlier day than was thought.
pub fn Pool.backdate(edit self, person: PersonId, since: Day) {
  require @seats.has(person)

  @seats[person].since = min(@seats[person].since, since)
}

// The quick way back: whoever asks is an editor at once, with no notice hanging over them.
pub fn Pool.grant_request(edit self, person: PersonId, today: Day) -> Answer {
  require @seats.has(person)
  claim @seats.get(person) is some(seat) and seat.access is :editor
  claim leaves_others_alone(old self, self, person)
  claim (result is :restored(_)) == not (old self).is_editor(person)
  claim if result is :restored(source) {
    took_one(old self, self, source)
  } else {
    @licenses() == (old self).licenses() and @editors == old @editors
  }

  @make_editor(person, Seat { ..@seats[person], asked_on: today })
}

// For someone who is back from leave, or a viewer who turns out to have edited.
pub fn Pool.grant_fresh_start(edit self, person: PersonId, today: Day) -> Answer {
  require @seats.has(person)
  claim @seats.get(person) == Seat { ..(old @seats)[person], access: :editor, renewed_on: today }
  claim leaves_others_alone(old self, self, person)
  claim (result is :restored(_)) == not (old self).is_editor(person)
  claim if result is :restored(source) {
    took_one(old self, self, source)
  } else {
    @licenses() == (old self).licenses() and @editors == old @editors
  }

  @make_editor(person, Seat { ..@seats[person], renewed_on: today })
}

// For a viewer whom a library needs.
pub fn Pool.grant_for_library(edit self, person: PersonId) -> Source {
  require @seats.has(person) and not @is_editor(person)
  claim took_one(old self, self, result)
  claim @seats.get(person) == Seat { ..(old @seats)[person], access: :editor }
  claim leaves_others_alone(old self, self, person)

  @assign_license(person, @seats[person])
}

// Puts an editor on notice, or with none, takes them off it.
pub fn Pool.set_notice(edit self, person: PersonId, notice: Notice?) {
  require @is_editor(person)
  claim every anyone: PersonId { @is_editor(anyone) == (old self).is_editor(anyone) }
  claim @licenses() == (old self).licenses() and @editors == old @editors

  claim keeps_people_and_requests(old self, self)

  access: Access = if notice is some(given) { :on_notice(given) } else { :editor }
  @seats[person] = Seat { ..@seats[person], access }
}

// Makes a person a viewer, and returns true, if their notice has run out and no library depends on
// them. This is the only way to lose a license without handing it back.
pub fn Pool.downgrade(
  edit self,
  person: PersonId,
  libraries: [Maintainers],
  today: Day,
  away: Set<PersonId> = Set(),
) -> Bool {
  claim result
    == ((old @seats).get(person)?.access is some(:on_notice(notice))
      and notice.due <= today
      and every library in libraries { not (old self).is_needed(person, library, away) })
  claim if result { not @is_editor(person) } else { identical(self, old self) }
  claim leaves_others_alone(old self, self, person)
  claim @licenses() == (old self).licenses()

  // No library is left with nobody who can edit it.
  claim every library in libraries {
    if (old self).has_editor(library) { @has_editor(library) }
  }

  claim every library in libraries {
    if (old self).has_editor_here(library, away) { @has_editor_here(library, away) }
  }

  claim keeps_people_and_requests(old self, self)

  seat = @seats.get(person) else return false
  :on_notice(notice) = seat.access else return false
  if today < notice.due { return false }
  if libraries.any(it => it.has(person) and @needed_editor(it, away) == some(person)) {
    return false
  }

  @seats[person] = Seat { ..seat, access: :viewer(notice) }
  @editors -= 1
  true
}

pub type HandBack = handed_back | already_viewer | only_editor

// Makes an editor a viewer at once, unless a library has no other. It isn't a request.
pub fn Pool.hand_back(
  edit self,
  person: PersonId,
  libraries: [Maintainers],
  today: Day,
) -> HandBack {
  require @seats.has(person)

  if not @is_editor(person) { return :already_viewer }
  if libraries.any(it => it.has(person) and @only_editor(it) == some(person)) {
    return :only_editor
  }

  @seats[person] = Seat { ..@seats[person], access: :handed_back(today) }
  @editors -= 1
  :handed_back
}

// Starts a billing period. If the contract allows it, the free licenses above its minimum go.
pub fn Pool.start_period(edit self, minimum: Size, may_reduce: Bool) {
  claim @licenses() == max(minimum, if may_reduce { @editors } else { (old self).licenses() })
  claim identical(@seats, old @seats)

  @held = if may_reduce { @editors } else { @licenses() }
  @minimum = minimum
}

// Corrects the current period's minimum. Licenses that only a mistaken one called for go with it.
pub fn Pool.set_minimum(edit self, minimum: Size) { @minimum = minimum }
