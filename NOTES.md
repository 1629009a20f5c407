# Notes

## Rules that must always hold
1. Nobody is downgraded while they are the only editor of a shared library. Once the policy has been
   applied, every library that has maintainers has an editor, and one with a maintainer who isn't
   away has an editor who isn't away.
2. A free license is always reused before another is bought, and every editor has a license.
3. Nobody is downgraded without notice, before it has run out, or if they edited during it, unless they
   hand their license back with their own key.
4. Whoever asks for their license back gets it at once, unless a full disk keeps it from being saved.
   A leaver's key no longer signs in, so the team has to ask for them.
5. A replay makes each decision using only the activity, the absences and the changes to absences that
   were known by that date. After the day of the first notice, a load without `known_on` never changes
   which edits count as known on an earlier day.
6. A replay's costs are exact to the cent.
7. Only the design system team sees or changes anything about other people. Whether someone is a
   library's only editor, and their idle days, which can run from someone else's edit, are facts about
   them, so `GET /me` shows both.
8. Once the policy has been applied on the day that someone is due back, they hold a license, without
   having to ask.
9. An edit from the day of handing back, or earlier, never undoes it by itself. But a library's need of
   an editor (1) and a day back from leave (8) outrank a hand-back, even where such an edit ends
   someone's absence and their library then gets them back.
10. Recording leave never undoes a leaving, or loses the day back from a separate absence that's still
    to end.
11. Backdating a library's maintainers to before its latest handover never changes today's.
12. A refused call changes nothing.

## Other rules
These are the ones that neither SPEC.md nor README.md gives.

### Requests
- Days are Brasília's (UTC−3), and all amounts are in the contract's one currency.
- `bad_query` comes before any fault in the body. It and `bad_body` come before a 404 for someone who
  hasn't been added. Any 400 or 404 comes before `other_absence` or `later_handover`.
- An id is in lower case, and a library's name can't have a slash.
- Adding someone again can only move their `editor_since` earlier. Someone added with a past date is
  published as `imported`, since their license isn't a new purchase. They take a free one if there is one.
- People and libraries aren't deleted. For a leaver, record an absence and hand over their libraries.
  For a retired library, set no maintainers.
- A full disk's reserve is for those who ask for a license, but the team's loads use it too. A hand-back
  can't, so it may be refused.

### The contract
- Part of a billing period is charged by the day. Each bill is rounded once, half a cent up.
- The minimum outlasts the contract, so licenses that it called for are still paid for while no
  contract covers the day.
- If a contract and the one that it replaces both cover today, it corrects the minimum at once.
- A contract that's loaded on one of its billing dates gives up free licenses then, if midnight didn't.
- Outside the contract's billing dates, or if one has passed while the service was down or before it
  was loaded, no license is given up, but reclaiming goes on.

### Activity
- A file is refused whole if a line has an unknown person, a future date, or one before `editor_since`.
- A file's other columns are ignored. But it's refused if it has no `known_on` and another column
  starts with "know".
- No edit is known before the day after it, so one dated today counts toward a rhythm from tomorrow.
  Unless its person is a viewer who handed back today, it also counts as asking for the license, and
  their libraries need nobody else back.
- An edit that's in one file twice is known from the earlier of its dates.
- Idle days run from a person's joining, last edit, last request or last fresh start, whichever is
  latest, up to the last day with complete activity. Days before the earliest loaded edit don't count.

### Notices and the way back
- A notice runs from the day it's published in the feed. Its downgrade waits until activity is loaded
  through the day before it's due.
- A notice is withdrawn if its person edits, asks or comes back, is spared for a library, or is no
  longer someone that the policy reclaims. Otherwise it keeps its date when the policy or the
  contract changes.
- Someone who was downgraded gets their license back when an edit of theirs is loaded that's from their
  notice on.
- Getting a license back for an edit, or coming back from leave, is a fresh start. It isn't a request,
  so it ends no absence, and someone whose leave is then extended is away again. Getting one back for a
  library, or handing one back, is neither, so idle days run on.
- Each time that the policy is applied, downgrades come first. Then licenses are `restored` for an edit,
  then after leave in order of id, and then for libraries in order of name. Notices come last.

### Libraries
- The policy spares a library's only editor, even when away. It also spares its only editor who isn't
  away, though `is_only_editor` doesn't count that.
- If all of a library's editors are due on one day, it keeps the one who has been idle least.
- Of maintainers who are equally idle, a library gets back the id that sorts last. Someone who is back
  for one library serves their others too.
- A library that `needs_cover` gets its least idle maintainer back only if it has no editor.

### Absences
- `from` has to be after `editor_since`, and `back_on` after `from`.
- Cancelling succeeds if there's nothing to cancel. Its `{}` may have spaces.
- Someone is away from `from` through the day before `back_on`, or for good if they're a leaver,
  unless they've asked for their license or are known to have edited on or after `from`.
- Leave gives no notice under the policy `nobody`, or one that would be due on or after `back_on`. One
  that it gave is withdrawn if `back_on` is moved that early.
- While their record stands, a leaver's key gets 401 from `from` on, away or not.
- On `back_on`, under any policy and whatever they did meanwhile, a person isn't downgraded, and has a
  fresh start with no notice.
- If the service is down on `back_on`, the return happens when it's next up, even if the absence is
  then replaced. If `back_on` had passed when it was recorded, the return happens only in replays.

### Handing back
- It ends any notice, with no `notice_withdrawn`.
- It doesn't apply the policy. A library's cover, and the withdrawal of a notice of someone who is now
  its only editor, come when that's next applied.
- A library's only editor who isn't away may hand back if it also has one who is away. It then gets a
  maintainer back, who may be them.
- An edit that's too early to bring the license back still counts toward idle days and ends an absence,
  once it's known.

### Replays
- A replay defaults to the contract's latest 365 days up to the last with complete activity, and bills
  only its days.
- It applies the policy once a day, with that day's load and handovers together.
- It takes a day's activity as complete only once a load had said so. The days before the first load
  count as complete, whatever its `through` says.
- `activity_from` doesn't depend on when that edit became known, or on which days are replayed.
- A return from leave happens if that day's record or the previous day's has that `back_on`. One from
  before the replay's first day still starts the person's idle days again.
- A license that comes back after leave or for a library is billed, and isn't a lockout.
- Maintainers who join later don't count, and a library needs nobody back on a day when one of its
  maintainers joins.
