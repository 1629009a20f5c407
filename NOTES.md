# Notes

## Rules that must always hold
1. Nobody is downgraded while they are the only editor of a shared library. Once the policy has been
   applied, every library that has maintainers has an editor, and one with a maintainer who isn't
   away has an editor who isn't away.
2. A free license is always reused before another is bought, and every editor has a license.
3. Nobody is downgraded without notice, before it has run out, or if they edited during it, unless they
   hand their license back with their own key.
4. Whoever asks for their license back gets it at once, unless a full disk keeps it from being saved.
   A leaver's key no longer signs in, so the team has to ask for them.
5. A replay makes each decision using only the activity known by that date. After the day of the
   first notice, a load without `known_on` never changes which edits count as known on an earlier day.
   No decision of a replay depends on an absence, or a change to one, that wasn't known by that day.
6. A replay's costs are exact to the cent.
7. Only the design system team sees or changes anything about other people.
8. Once the policy has been applied on the day that someone is due back, they hold a license, without
   having to ask.
9. An edit from the day of handing back, or earlier, never undoes it by itself. But a library's need of
   an editor (1) and a day back from leave (8) outrank a hand-back, even where such an edit ends
   someone's absence and their library then gets them back.
10. Recording leave never undoes a leaving, or loses the day back from a separate absence that's still
    to end.
11. Backdating a library's maintainers to before its latest handover never changes today's.
12. A refused call changes nothing.

## Other rules
- Days are Brasília's (UTC−3), and all amounts are in the contract's one currency.
- Part of a billing period is charged by the day. Each bill is rounded once, half a cent up.
- Idle days run from a person's joining, last edit, last request or last return from leave, whichever
  is latest, up to the last day with complete activity. Days before the earliest loaded edit don't count.
- A notice runs from the day it's published in the feed.
- A downgrade waits until activity is loaded through the day before it's due.
- A notice is withdrawn if its person edits, asks or comes back, is spared for a library, or is no
  longer someone that the policy reclaims. Otherwise it keeps its date when the policy or the
  contract changes.
- The policy spares a library's only editor, even when away. It also spares its only editor who isn't
  away, though `is_only_editor` doesn't count that.
- If all of a library's editors are due on one day, it keeps the one who has been idle least.
- A library with no editor who isn't away gets back the least idle maintainer who isn't away, or on a
  tie the id that sorts last. If all are away, it `needs_cover`, and gets one of them back only if it
  has no editor. That follows the downgrades and the licenses given back for an edit or after leave,
  and comes before notices. Libraries go in order of name, and someone who is back for one serves
  their others too.
- Such a return is published as `restored`. It isn't a request, so their idle days run on.
- A viewer gets their license back when an edit of theirs is loaded that's from their notice on, or
  if they handed it back, from a later day than that. Their idle days start again, but it isn't a
  request, so an edit from before an absence doesn't end it. One that was given back by a release
  without absences was stored as a request, and still counts as one.
- An edit dated today counts toward a rhythm from tomorrow. Unless its person is a viewer who handed
  back today, it also counts as asking for the license, and their libraries need nobody else back.
- Without `known_on`, an edit counts as known from the day it's loaded. The exception is history: an
  edit from before the day of the first load, that's loaded by the end of the first notice's day or
  while there has been no notice. That's known the next day. No edit is known before the day after it.
- A row without `known_on` leaves an edit that an earlier load stored as it is. Otherwise an edit
  that's loaded twice keeps the earlier date.
- A file is refused whole if a line has an unknown person, a future date, or one before `editor_since`.
- A file's other columns are ignored. But it's refused if it has no `known_on` and another column
  starts with "know", or if it's sent with a query that has no `through`.
- `bad_query` comes before any fault in the body, and before a 404 for someone who hasn't been added.
- An id is in lower case. Adding someone again can only move their `editor_since` earlier. Someone
  added with a past date is published as `imported`, since their license isn't a new purchase.
  They take a free license if there is one.
- `GET /me` tells a person whether they're a library's only editor, and their idle days, which can
  run from someone else's edit. Under rule 7, both are facts about that person.
- A library's name can't have a slash.
- People and libraries aren't deleted. For a leaver, record an absence and hand over their libraries.
  For a retired library, set no maintainers.
- Setting a library's maintainers `since` a date replaces what was recorded from that date on. It gets
  409 `later_handover` if that's before the day from which today's maintainers are on record, even if
  there are none, and the new ones aren't the same people. Any 400 or 404 comes first.
- The minimum outlasts the contract: while none covers the day, what's paid for stays as it was.
- If a contract and the one that it replaces both cover today, it corrects the minimum at once.
- A contract that's loaded on one of its billing dates gives up free licenses then, if midnight didn't.
- Outside the contract's billing dates, or if one has passed while the service was down or before it
  was loaded, no license is given up, but reclaiming goes on.
- A replay defaults to the contract's latest 365 days up to the last with complete activity, and bills
  only its days. It starts with everyone who had joined as an editor, even if they were a viewer then,
  except for past leavers.
- A past leaver is someone who, by what was known on a replay's first day, is away as a leaver whose
  `from` is before the start of that day's billing period. Under all three policies they start as a
  viewer with no license, as if given notice on their `from`, and that isn't counted as a downgrade.
  That's so even if the team had asked for their license back, since replays know of no requests.
- A replay bills the days before the earliest loaded edit too, and nobody is idle on them. Its
  `activity_from` is that edit's date, whenever it became known and whichever days are replayed.
- In a replay, nobody answers a notice except by editing. A lockout is a day on which a viewer came
  to edit, and they get a license back that day.
- In a replay, a library's returning editor is billed, and isn't a lockout. Maintainers who join later
  don't count, and a library needs nobody back on a day when one of its maintainers joins.
- A replay applies the policy once a day, with that day's load and handovers together.

### Absences
- A person has one absence on record. Recording or cancelling one replaces what was recorded from its
  `known_on` on. `from` has to be after `editor_since`, and `back_on` after `from`.
- A new absence gets 409 `other_absence` if the one on record is a leaver's and the new one has a
  `back_on`, or if it's leave whose `back_on` is after the new one's `known_on` and the two share no day.
  Any 400 or 404 comes first.
- Cancelling succeeds if there's nothing to cancel. It's refused if its query isn't empty and has no
  `known_on`, and gets 400 `bad_body` for any body but an empty one or `{}`, which may have spaces.
- Someone is away from `from` through the day before `back_on`, or for good if they're a leaver,
  unless they've asked for their license or are known to have edited on or after `from`.
- Someone away gets an ordinary notice whatever their rhythm: a leaver under every policy, and
  someone on leave under every policy but `nobody`. Idleness brings notices too.
- Leave gives no notice that would be due on or after `back_on`, and one that it gave is withdrawn if
  `back_on` is moved that early.
- While their record stands, a leaver's key gets 401 from `from` on, away or not.
- On `back_on`, under any policy and whatever they did meanwhile, a person isn't downgraded, any notice
  is withdrawn and their idle days start again. Viewers are `restored` in order of id, just after the
  licenses given back for an edit. It isn't a request, so they're away again if the absence is extended.
- If the service is down on `back_on`, the return happens when it's next up, even if the absence is
  then replaced. If `back_on` had passed when it was recorded, the return happens only in replays.
  Cancelling isn't a return.
- A replay goes by each day's record as it was known then. A return happens if that day's record or the
  previous day's has that `back_on`. It's billed, and isn't a lockout. One from before the replay's
  first day still starts the person's idle days again.

### Handing back
- It takes effect at once under any policy, and is published as `downgraded` with `handed_back` true.
  Any notice ends, with no `notice_withdrawn`. For someone who is already a viewer, nothing changes.
- Whoever `is_only_editor` gets 409 `only_editor`, and nothing changes. A library's only editor who
  isn't away may hand back, but it then gets a maintainer back, who may be them.
- Someone who hands back on their `back_on` is restored if the policy is applied again that day.
- It isn't a request, so idle days run on and an absence doesn't end. Replays ignore it.
- It doesn't apply the policy. A library's cover, and the withdrawal of a notice of someone who is now
  its only editor, come when that's next applied.
- An edit that's too early to bring the license back still counts toward idle days and ends an absence,
  once it's known. So it can affect whom a library gets back.
- It may be refused on a full disk, whose reserve is for those who ask for a license. The team's loads
  use that reserve too.
