// The stored data, and the rules that every change to it has to pass.
import error
import server/saved_state { Tx }
import server/store
import ./activity { Activity }
import ./calendar { Day, day_at }
import ./contract { Contract, Period }
import ./event { Event }
import ./known { Known }
import ./library { Library }
import ./policy { Policy }
import ./pool { Maintainers, Pool }

pub data Entry { day: Day, event: Event }

pub data Key { hash: Text }
pub data KeyIndexes { hash: store.Index<Text> }

pub KeyIndexes is store.Indexes<Text, Key> {
  fn add_keys(edit self, _person: Text, key: Key) { @hash.add_unique(key.hash) }
}

pub type State {
  pub contract: Contract? = none,
  pub policy: Policy = Policy { reclaim: :nobody },
  pub pool: Pool = Pool(),
  pub activity: Activity = Activity(),
  pub libraries: store.Table<Text, Library> = store.Table(),                     // by name
  pub keys: store.Table<Text, Key, store.InMemory, KeyIndexes> = store.Table(),  // by person
  pub feed: store.Table<Int, Entry> = store.Table(),                             // numbered from 1
}

pub State is store.Tables

pub const database = saved_state.Database<State>.new()

const max_people = 5_000
const max_libraries = 500

pub fn State.periods(self) -> List<Period> { @contract?.periods() else [] }

// Returns each library's current maintainers.
pub fn State.maintainers(self) -> List<Maintainers> {
  @libraries.all().map(row => row.value().maintainers())
}

pub fn State.known(self, today: Day) -> Known {
  @activity.known_today(@pool.seats.keys(), today, @policy.daily_edit_days)
}

pub State is saved_state.Stored {
  keeps_jobs = true

  fn check_caller(self, user: saved_state.AppUser, _now: Moment) {
    hash = user.key_hash else return
    if @keys.find(it => it.hash, hash) is none { fail error.new(401, code: "key_revoked") }
  }

  fn rules(before: State, after: State, edit tx: Tx) {
    tx.guard_rule("the contract is sound", after.contract?.fault() is none)
    tx.guard_rule("the feed only grows", after.feed.all_old_rows(before.feed, _ => false))
    tx.guard_rule(
      "no downgrade takes a library's last editor",
      after.maintainers().all(it => after.pool.has_editor(it) or not before.pool.has_editor(it)),
    )

    today = day_at(tx.now)
    had_notice = before.pool.seats.all((person, seat) => match seat.access {
      :editor => after.pool.is_editor(person)
      :on_notice(notice) => after.pool.is_editor(person) or notice.due <= today
      :viewer(_) => true
    })

    tx.guard_rule("a downgrade waits for its notice to run out", had_notice)
    tx.guard_rule(
      "a license is bought only if none is free",
      after.pool.licenses() <= max(before.pool.licenses(), after.pool.minimum)
        or after.pool.free() == 0,
    )

    tx.guard_rule(
      "the team has a limited size",
      after.pool.seats.size <= max_people and after.libraries.size() <= max_libraries,
      message: "There can be at most 5,000 people and 500 libraries.",
    )
  }
}
