# Reclaiming idle editor licenses

An HTTP service that moves a design team's paid editor licenses between people. It sorts people by
working rhythm, downgrades idle ones to viewer after a notice, lets people hand a license back, gives
one back on request or after leave, and replays the past year to show what another policy would have
saved and whom it would have locked out.
It doesn't call the design tool or send mail: the team reads its decisions from `/events`.

## Running it

    stet build
    TEAM_TOKENS=team:[REDACTED] tmp/main

`TEAM_TOKENS` lists the design system team's `name:token` pairs, with commas between them. `HOST`,
`PORT` and `DATA` default to 127.0.0.1, 8080 and the folder data. In another terminal:

    api() { path=$1; shift; curl -sS "127.0.0.1:8080$path" -H 'Authorization: Bearer [REDACTED]' "$@"; }

    api /contract -X PUT --json '{"terms": [{"from": "2026-01-01", "price": 270.00}],
      "billing_dates": ["2026-01-01", "2026-04-01", "2026-07-01", "2026-10-01", "2027-01-01"]}'
    api /people --json '{"people": [{"id": "ana", "editor_since": "2026-01-01"},
      {"id": "bia", "editor_since": "2026-01-01"}]}'
    api /libraries/icons -X PUT --json '{"maintainers": ["ana"], "since": "2026-01-01"}'
    api /activity --data-binary $'person,date\nana,2026-01-05\nbia,2026-01-05\nbia,2026-09-21\n'

    api /replays --json '{"policy": {"reclaim": "stopped"}}'  # saves 510.65, with one lockout
    api /policy -X PUT --json '{"reclaim": "stopped"}'        # Bia gets notice. Ana's library needs her.
    api /events

## Routes

| For the team | |
|-|-|
| `PUT`, `GET /contract` | `billing_dates`, and `terms`. Each set of terms is `from` a billing date, with a `price` for one license for one period, and optionally `minimum_licenses` and `reduces_only_at_renewal`. New terms are a renewal |
| `POST /people` | Adds editors. `editor_since` defaults to today |
| `GET /people` | Each person's role, rhythm, idle days, `downgrade_on` date, `absence` and `is_away` |
| `PUT /people/:id/absence` | Records leave `from` its first day until they're `back_on`, or without `back_on`, a leaver. It replaces the one on record, from today or from `known_on`, or gets 409 `other_absence` if that would erase a separate one |
| `DELETE /people/:id/absence?known_on=DATE` | Cancels it, from today or from `known_on` |
| `PUT /libraries/:name`, `GET /libraries` | A shared library's `maintainers`, `since` a date or from today. Those who hold a license are its editors. If no editor is there to look after it, the least idle maintainer who isn't away gets theirs back. `needs_cover` says that all of them are away. Backdating other people to before the latest handover gets 409 `later_handover` |
| `POST /activity?through=DATE` | CSV with the columns `person`, `date` and optionally `known_on`. `through` says that all activity up to that day has now been loaded, and defaults to yesterday. If you send several files, give all but the last an old date |
| `PUT`, `GET /policy` | The policy in force. At first it reclaims nobody but leavers |
| `POST /replays` | Replays a `policy`, optionally `from` and `to` dates, beside the current policy and no reclaiming. It gives each one's bills and lockouts, the savings, and who was affected when. `activity_from` is the date of the earliest loaded edit, or null, and no savings come from the days before it |
| `GET /licenses` | How many are paid for, in use and free |
| `GET /events?after=N&limit=N` | Every notice, downgrade, reuse, purchase and reduction, in order. A downgrade that its person chose has `handed_back` true |
| `POST /people/:id/license` | Ends a person's notice, or gives their license back |
| `POST`, `DELETE /people/:id/key` | Issues or revokes the person's own bearer key |

| With a person's key | |
|-|-|
| `GET /me` | Their role, rhythm, notice and absence |
| `POST /me/license` | Keeps their license, or gets it back at once |
| `DELETE /me/license` | Hands their license back at once. The `outcome` is `handed_back` or `already_viewer`. A library's only editor gets 409 `only_editor` |

A date goes in the query only where it's shown above. Both absence routes, `PUT /libraries/:name`,
`POST /people`, `POST /activity` and `POST /replays` refuse any other parameter with 400 `bad_query`.
Cancelling an absence takes no body but an empty one or `{}`.

There can be 5,000 people, 500 libraries of 100 maintainers, 8 MiB in a file and 731 days in a replay.
On a full disk, a request for a license that can't be saved may be refused.

## Loading activity

- Load your history by the day of the service's first notice. Until that day ends, an edit from
  before the first load counts as known the day after it was made. **Older history that's loaded
  after that day needs `known_on`,** or replays go by it only from the day you loaded it.
- Exports may overlap. A row without `known_on` leaves a stored edit as it is, and one with
  `known_on` can move it earlier, but never later.
- Load an imported person's activity with them. They count as idle from their `editor_since`, so
  without it they can get notice at once.
- With `waits_for_billing`, load activity on each period's last day. Otherwise its downgrades wait
  for the next load, which is too late to give up their licenses for the period that follows.
- Load the day's activity before you hand a library to viewers. Otherwise its editor may be bought a
  license that the load would have freed, which a replay doesn't bill.

## A library's history

**History goes in oldest first.** Maintainers `since` a date replace all that's on record from then on.
So if today's maintainers are on record from a later day, any others get 409 `later_handover`.

To add earlier maintainers, first backdate today's to the earliest date, which is always allowed and
erases the handovers in between. Then record every handover in order, ending with today's. Each call
applies the policy, so it can give a notice that the last call withdraws, or give an earlier maintainer
a license back. Do it in one sitting, and before a policy is in force if you can.

## Leave and leavers

Someone who is away gets an ordinary notice, whatever their rhythm, and has a license waiting at
midnight on their day back. Editing or asking ends an absence early. A leaver is reclaimed under every
policy, even in a replay's `no_reclaiming`, and their key stops working. NOTES.md has the full rules.

- Give a past absence its `known_on`, or replays go by it only from today. To take a mistaken one out
  of replays, cancel it with the `known_on` that it had.
- A person has one absence on record. So a leaver can't be given leave, and leave that hasn't ended
  by the new `known_on` gives way only to an absence that shares a day with it. Both get 409
  `other_absence`. Record someone's next absence once they're back. To replace the one on record,
  cancel it first.
- **History goes in oldest first,** each absence with a `known_on` that's no earlier than the day back
  from the one before. To add an earlier absence, cancel the one on record, record the earlier one, and
  then record the later one again with its `known_on`. Do that in one sitting, since a leaver's key
  works in between. A notice that the absence gave starts again.
- If someone is back early, set `back_on` to today. Cancelling gives no license back.
- A replay starts with no license for someone who was known by its first day to have left before that
  day's billing period. That isn't counted as a downgrade. **So a replay may leave out a leaver's
  license that you hadn't yet given up,** as when their notice ran past the billing date, the contract
  allowed no reduction, or you had asked for their license. That holds for all three costs.
- Hand over a library that `needs_cover`. Until then it keeps an editor, even one who has left.
- Returns, and a library's cover, come at midnight. So they may buy a license that the morning's load
  would have freed, which a replay doesn't bill.

## Handing back

Someone who has finished with the editor can hand their license back with their own key, under any
policy. They get it back as any viewer does, except that an edit has to be from a later day. Replays
ignore it.

- If a library's only editor wants to hand back, give the library another editor first.
- The policy can still give the license back: when it's next applied, if their library has no editor who
  isn't away, or on the same day, if that's their day back from leave. An edit from the day of handing
  back, or earlier, can end their absence, and so make them the one whom their library gets back.

## A policy

| Field | Default | |
|-|-|-|
| `reclaim` | | `nobody`, `stopped` or `stopped_and_monthly` |
| `stopped_after_days` | 60 | Someone idle this long has **stopped** |
| `daily_edit_days`, `window_days` | 12, 60 | Anyone else is a **daily** user if they edited on 12 of the 60 days up to their last edit, so a holiday doesn't change that. The rest are **monthly** visitors, or **new** if they haven't edited |
| `monthly_idle_days` | 14 | How long a monthly visitor is idle before they get notice |
| `notice_days` | 7 | From a notice to its downgrade |
| `waits_for_billing` | false | Puts each downgrade off until the day before the next billing date, which may be the contract's first |

The policy is applied at midnight in Brasília, and whenever it, a library, an absence or the activity
changes. On a billing date, free licenses are given up as far as the contract allows.

## What's checked

The numbers are those of the rules in NOTES.md. All of the proofs have these limits:
- They trust the store's tables, assume that the stored activity was written by this service, and say
  nothing of a call that panics.
- Reading a request and writing its reply are only tested. So is telling who is calling, which includes
  whose key it is and refusing a leaver's.
- Some rules hold once the policy has been applied. That it's applied at the right times is only tested.

**Proved for every route and the nightly job,** and checked again on every saved change:
- (1) No downgrade or hand-back takes a library's last editor. No change leaves a library with
  maintainers and no editor, unless it was already stored that way.
- (2) Above the contract's minimum, no license is added while one is left free. There are never more
  editors than licenses. Keeping that minimum in step with the contract is only tested.
- (3) A notice runs from the day it's given, for at least as long as the policy then says. Nobody is
  downgraded without one, before it has run out, before the activity of all its days is loaded, or
  if they're known to have edited on or after its first day. The one exception is a person who hands
  back their own license with their own key.
- (10) Unless it's cancelled first, a leaver's record never becomes leave, and leave whose day back is
  still to come is never replaced by an absence that shares no day with it. That a past `known_on`
  also protects leave that has ended, and that corrections are accepted, is only tested.
- The number of licenses paid for falls only on a billing date whose terms allow it. The exception is
  a correction: a changed contract can lower the minimum on a day that it and the old one both cover.
- No event in the feed is changed or removed.

A service that did nothing would keep those rules too. That notices are given, downgrades made,
licenses given up and events published is only tested.

**Proved of the code that decides:**
- (1) Once the policy has been applied, every library with maintainers has an editor, and one with a
  maintainer who isn't away has an editor who isn't away.
- (1) A replay keeps that rule each day, by that day's maintainers, except that a library may wait for
  one who joins that day as an editor. That a replay has added everyone who joined earlier is only
  tested. Setting a library's maintainers changes only the days from `since` on.
- (2) Live or in a replay, a person who is added or restored gets a newly bought license if and only
  if none is free.
- (3) A notice's date is `notice_days` away. With `waits_for_billing`, it's put off to the day before
  the first billing date after that, if there is one, and no further. That a review gives that very
  notice is only tested.
- (3) A replay keeps the rules on notices above, by the activity that it's given.
- (3) A load loses no edit. Whoever edited today ends it as an editor with no notice, unless they had
  handed back that day. Picking those people out of the file is only tested.
- (3) Handing back makes an editor a viewer and frees their license, and doesn't count as asking for
  one. For a library's only editor, or someone who is already a viewer, it changes nothing.
- (4) Asking for a license leaves anyone who has been added an editor with no notice. The request can
  still fail to be saved, and the team has to make it for a leaver.
- (5) A load stores each edit as known on the day that NOTES.md says. For history, that's the day after
  the edit, whenever the team really learned of it. Only an earlier `known_on` moves a stored edit.
  After the day of the first notice, a load without `known_on` doesn't change which edits were known
  on any earlier day.
- (5) Each day, a replay goes only by stored edits that were known by then, and counting lockouts
  changes nothing for anyone who is an editor. That it's given all of those edits is only tested.
- (5) A replay takes a day's activity as complete only if a load had said so by then. The exception is
  the days before the first load, which count as complete whatever its `through` says. Finding the
  first and the latest load is only tested.
- (5) Each day, a replay goes by absences as they were on record then. A return from leave counts only
  if it was on record on its day or the day before. Recording or cancelling an absence changes nothing
  from before its `known_on`, and nobody else's record.
- (5) As a replay starts, each person in it holds a license unless, by the absences and edits that it
  knows of that day, they left before that billing period. Apart from the contract's minimum, it
  holds no others. What then gives a leaver one back is only tested.
- (6) Each bill is the exact price of its license-days, to the nearest cent, at the terms in force as
  its period starts. A cost is the sum of its bills, and a saving is the difference of two costs.
  Counting each day's licenses, and replaying the right policy for each cost, are only tested.
- (7) Only the team may call a route, apart from `GET /me`, `POST` and `DELETE /me/license` and
  `GET /healthz`. Asking or handing back changes only one person's license and notice. That `GET /me`
  and `POST /me/license` pick the caller's own record is only tested.
- (7) Other people's edits can change whether a person holds a license, has a notice or is a library's
  only editor. Beyond that, the person's rhythm and idle days depend on them only through the earliest
  edit's date.
- (8) Once the policy has been applied, live or in a replay, everyone who is due back that day holds a
  license, even if their absence is replaced that day. A return that the service was down for is only tested.
- (9) Someone who has handed back stays a viewer whenever activity is loaded or the policy is applied,
  as long as no edit of theirs from a later day has been loaded, they aren't due back from leave, and
  each of their libraries has an editor who isn't away. That a later edit does bring the license back
  is only tested.
- (11) Backdating a library's maintainers to before its latest handover doesn't change today's.
- (12) A call that's refused for `other_absence` or `later_handover` changes nothing. For most other
  refusals, that's only tested.

**Only checked on every saved change:** the contract's dates and terms are in order, and there are at
most 5,000 people and 500 libraries.

**Only tested:**
- Rhythms, who gets notice and when, whom a library gets back, lockouts, `activity_from`, `is_away`,
  `needs_cover`, idle days after leave and the feed. Generated stories of 60 days are played on the
  server, and each day's state, each refusal and a replay's reply must agree with a plain model. They
  have late and repeated edits, mislaid history, backdated handovers, absences that are changed,
  backdated and cancelled, hand-backs, changes of policy and power cuts.
- That a replay gives the same dates and license-days as the live service, where each load is
  complete through the day before, and none follows a license given back that day
  for a library or after leave. Absences there are recorded ahead and left as they are, and no
  library changes hands during one. Nobody hands back there.
- That a date in the wrong place is refused.
- That a replay is the same whether or not someone handed back.
- That changing the future changes no earlier decision of a replay.
- That a viewer with no library can't tell what happened to someone else, and who may call each route.
- That a contract costs the same if it's loaded in parts, loaded again or has its minimum corrected.
- That a license comes back when the disk is full. That uses the store's reserve, and each person's
  first request of the day rewrites every seat, so with 4,900 people it lasted for five or six.
- That reviews and requests for a license take little memory, however much history is stored. A
  replay does read all of it, and may use 1 GiB.
- Crashes, simultaneous requests and the largest sizes.
