# Reclaiming idle editor licenses

This is an HTTP service for a design system team that pays for more editor licenses than it uses. The
team loads its contract, its people and their editing activity. The service tells daily users from
monthly visitors and people who have stopped, gives the idle ones notice, and then makes them viewers.
Anyone can ask for their license back, or hand it in when they're done. Before the team chooses a
policy, it can replay the past year to see what that would have saved, and whom it would have locked out.

The service doesn't call the design tool or send mail. The team reads its decisions from `/events`,
and carries them out.

## Running it

Build the server and start it:

    stet build
    TEAM_TOKENS=team:[REDACTED] tmp/main

`TEAM_TOKENS` lists the team's `name:token` pairs, with commas between them. `HOST`, `PORT` and `DATA`
default to 127.0.0.1, 8080 and the folder data.

In another terminal, load a contract, two editors, a shared library and a year's activity:

    api() { route=$1; shift; curl -sS "127.0.0.1:8080$route" -H 'Authorization: Bearer [REDACTED]' "$@"; }

    api /contract -X PUT --json '{"terms": [{"from": "2026-01-01", "price": 270.00}],
      "billing_dates": ["2026-01-01", "2026-04-01", "2026-07-01", "2026-10-01", "2027-01-01"]}'
    api /people --json '{"people": [{"id": "ana", "editor_since": "2026-01-01"},
      {"id": "bia", "editor_since": "2026-01-01"}]}'
    api /libraries/icons -X PUT --json '{"maintainers": ["ana"], "since": "2026-01-01"}'
    api /activity --data-binary $'person,date\nana,2026-01-05\nbia,2026-01-05\nbia,2026-09-21\n'

Then ask what it would have saved to reclaim the licenses of people who have stopped:

    api /replays --json '{"policy": {"reclaim": "stopped"}}'

The reply has a `saved_against_current` of 510.65, and shows that Bia would have been locked out once,
on 2026-09-21. Put that policy in force, and read what the service decides:

    api /policy -X PUT --json '{"reclaim": "stopped"}'
    api /events

The last event is a notice to Bia, which is due in seven days. Ana has stopped too, but she gets none,
since she's her library's only editor. From here on, load each day's activity the next morning.

## What you can rely on

**These promises are proved for every route and for the nightly job.**
- No downgrade or hand-back takes a library's last editor. No change leaves a library with maintainers
  but no editor, unless it was already stored that way.
- Nobody is downgraded without the full notice that the policy asked for when it was given. The
  downgrade waits until the activity of all those days is loaded, and doesn't happen if they're known
  to have edited since the notice. Only a person who hands back their own license skips this.
- Every editor has a license. Above the contract's minimum, none is bought while another is left free.
- The number of licenses paid for falls only on a billing date whose terms allow it, or when a changed
  contract corrects the minimum.
- Unless it's cancelled first, a leaver's record never becomes leave, and leave that's still to end is
  never replaced by an absence that shares no day with it.
- No event in the feed is changed or removed.

**These are proved of the code that decides.**
- Whoever asks for their license ends up an editor with no notice, if the request can be saved. The
  team has to ask for a leaver. Asking or handing back changes nobody else's license or notice.
- Once the policy has been applied, everyone who is due back that day has a license, and every library
  with maintainers has an editor. If one of those maintainers isn't away, it has an editor who isn't.
- Neither a load nor the policy undoes a hand-back, as long as no edit of that person's is from a later
  day, they aren't due back from leave, and each of their libraries has an editor who isn't away.
- Backdating a library's maintainers to before its latest handover doesn't change today's.
- A load loses no edit. After the day of the first notice, one without `known_on` doesn't change which
  edits count as known on an earlier day.
- Each day of a replay is decided only by the edits that count as known by then, and by the absences
  that were on record then. By those facts, it keeps the promise on notices, takes no library's last
  editor, and buys a license only if none is free. It takes the days before the first load as loaded.
- Each bill in a replay is the exact price of its license-days, to the nearest cent. A cost is the sum
  of its bills, and a saving is the difference between two costs.
- Only the team may call a route, apart from `/me`, `/me/license` and `/healthz`.

The proofs trust the store, assume that this service wrote the stored activity, and say nothing about a
call that panics. Each saved change is also checked for a sound contract, and for the limits on people
and libraries.

**Everything else is only tested.** That includes:
- Reading a request, telling who sent it, and writing the reply.
- That the policy is applied at the right times, that it's told correctly who has edited today and whom
  a changed absence brings back, and that the minimum is kept in step with the contract.
- That anything is reclaimed at all, since a service that did nothing would keep the first list of
  promises too. Rhythms, who gets notice and when, whom a library gets back, and the feed are compared
  with a plain model on each day of generated stories, which have late loads, corrections and power cuts.
- That a replay is given all of the activity, runs the right policy for each cost, and counts each
  day's licenses and lockouts correctly. Replays are compared with the same model. In stories where the
  team keeps tidy records and nobody hands back, they're also compared with the live service.
- That a refused call changes nothing, and that a viewer with no library can't tell what has happened
  to anyone else.
- What happens with crashes, outages, a full disk, simultaneous requests and the largest sizes, and
  that reviews and requests for a license take little memory however much history is stored.

`stet prove --thorough` checks the proofs, and `stet test --thorough --scripts` runs the tests.

## Limits

- There can be 5,000 people, 500 libraries of 100 maintainers, 8 MiB in a file and 731 days in a replay.
  A replay reads all of the history, and may use 1 GiB of memory.
- No load can be taken back, even one that was made while the machine's clock was ahead.
- A short file that has lost its line ends can read as one with no rows, which still says that the
  activity is complete. `curl -d @file` strips them, so use `--data-binary`.
- One person's key can grow the feed without limit, by handing back and asking in turn.
- On a full disk, a request for a license is saved in a small reserve, and is refused once that's used
  up. With 4,900 people, the reserve lasted for five or six of them.
- The live service may buy a license that a replay doesn't bill. That happens when a return from leave,
  a library's cover or a handover to viewers comes before the load that would have freed one. The first
  two come at midnight, but you can load the day's activity before a handover.

## Routes

| The team's routes | |
|-|-|
| `PUT`, `GET /contract` | Sets or shows the `billing_dates` and `terms`. Each set of terms is `from` a billing date, with a `price` for one license for one period, and optionally `minimum_licenses` and `reduces_only_at_renewal`. New terms are a renewal. |
| `POST /people` | Adds editors. `editor_since` defaults to today. |
| `GET /people` | Shows each person's role, rhythm, idle days, `downgrade_on` date, `absence` and `is_away`. |
| `PUT /people/:id/absence` | Records leave `from` its first day until they're `back_on`, or without `back_on`, a leaver. It replaces what was on record, from today or from `known_on`. |
| `DELETE /people/:id/absence?known_on=DATE` | Cancels the absence, from today or from `known_on`. |
| `PUT /libraries/:name`, `GET /libraries` | Sets a shared library's `maintainers`, from today or `since` a date, or lists the libraries. The maintainers who hold a license are its editors. |
| `POST /activity?through=DATE` | Loads CSV with the columns `person`, `date` and optionally `known_on`. `through` says that all activity up to that day has now been loaded, and defaults to yesterday. |
| `PUT`, `GET /policy` | Sets or shows the policy in force. At first it reclaims nobody but leavers. |
| `POST /replays` | Replays a `policy`, optionally `from` and `to` dates, beside the current policy and no reclaiming. It gives each one's bills and lockouts, the savings, and who was affected when. |
| `GET /licenses` | Shows how many are paid for, in use and free. |
| `GET /events?after=N&limit=N` | Lists every notice, downgrade, reuse, purchase and reduction, in order. `limit` is from 1 to 1,000, and defaults to 100. |
| `POST /people/:id/license` | Ends a person's notice, or gives their license back. |
| `POST`, `DELETE /people/:id/key` | Issues or revokes the person's own bearer key. |

| With a person's key | |
|-|-|
| `GET /me` | Shows their role, rhythm, notice and absence. |
| `POST /me/license` | Keeps their license, or gets it back at once. |
| `DELETE /me/license` | Hands their license back at once. The `outcome` is `handed_back` or `already_viewer`. |

A date goes in the query only where it's shown above. Both absence routes, `PUT /libraries/:name`,
`POST /people`, `POST /activity` and `POST /replays` refuse any other parameter with 400 `bad_query`.
Cancelling an absence refuses any body but an empty one or `{}`, with 400 `bad_body`.

## A policy

| Field | Default | |
|-|-|-|
| `reclaim` | | It's `nobody`, `stopped` or `stopped_and_monthly`. |
| `stopped_after_days` | 60 | Someone who has been idle this long has **stopped**. |
| `daily_edit_days`, `window_days` | 12, 60 | Anyone else is a **daily** user if they edited on 12 of the 60 days up to their last edit, so a holiday doesn't change that. The rest are **monthly** visitors, or **new** if they haven't edited. |
| `monthly_idle_days` | 14 | A monthly visitor is idle this long before they get notice. |
| `notice_days` | 7 | A downgrade comes this long after its notice. |
| `waits_for_billing` | false | This puts each downgrade off until the day before the next billing date, if there is one. That may be the contract's first. |

The policy is applied at midnight in Brasília, and whenever it, a library, an absence or the activity
changes. On a billing date, free licenses are given up as far as the contract allows.

## Loading activity

- **Load your history by the day of the service's first notice.** An edit from before the day of the
  first load is history, and until the first notice's day ends, it counts as known the day after it was
  made. Any other edit counts as known from the day you load it, unless you give its `known_on`.
- Exports may overlap. A row without `known_on` leaves a stored edit as it is, and one with `known_on`
  can move it earlier, but never later.
- If you send several files, give all but the last an old `through`.
- Load an imported person's activity with them. They count as idle from their `editor_since`, so
  without it they can get notice at once.
- With `waits_for_billing`, load activity on each period's last day. Otherwise its downgrades wait
  for the next load, which is too late to give up their licenses for the period that follows.

## Libraries

If no editor is there to look after a library, its least idle maintainer who isn't away gets their
license back. If all of them are away, it `needs_cover`, and you should hand it over. Until then it
keeps an editor, even one who has left.

**A library's history goes in oldest first.** Maintainers `since` a date replace all that's on record
from then on. So if today's maintainers are on record from a later day, any others get 409
`later_handover`. That's so even if the library has none today.

To add earlier maintainers, first backdate today's to the earliest date, which is always allowed and
erases the handovers in between. Then record every handover in order, ending with today's. Each call
applies the policy, so it can give a notice that the last call withdraws, or give an earlier maintainer
a license back. Do it in one sitting, and before a policy is in force if you can.

## Leave and leavers

Someone who is away gets an ordinary notice, whatever their rhythm, and has a license waiting at
midnight on their day back. Editing or asking ends an absence early. A leaver is reclaimed under every
policy, even in a replay's `no_reclaiming`, and their key stops working.

- A person has one absence on record. So a leaver can't be given leave, and leave whose `back_on` is
  after the new `known_on` gives way only to an absence that shares a day with it. Both refusals are 409
  `other_absence`. Record someone's next absence once they're back, or else cancel the one on record.
- If someone is back early, set `back_on` to today. Cancelling gives no license back.
- Give a past absence its `known_on`, or replays go by it only from today. To take a mistaken one out
  of replays, cancel it with the `known_on` that it had.
- **Absences go in oldest first,** each with a `known_on` that's no earlier than the day back from the
  one before. To add an earlier absence, cancel the one on record, record the earlier one, and then
  record the later one again with its `known_on`. Do that in one sitting, since a leaver's key works in
  between. A notice that the absence gave starts again.

## Handing back

Someone who has finished with the editor can hand their license back with their own key, under any
policy. It's published as `downgraded`, with `handed_back` true, and replays ignore it. A library's only
editor gets 409 `only_editor`, so give the library another editor first.

They get the license back by asking, or when an edit of theirs from a later day is loaded. They also
get it back when the policy is next applied, if a library needs them or it's their day back from leave.

## Reading a replay

A replay starts with a license for everyone who had joined, even if they were a viewer then. Nobody in
it answers a notice except by editing. A **lockout** is a day on which a viewer came to edit, and they
get a license back that day. `activity_from` is the date of the earliest loaded edit, or null. The days
before it are billed, but nobody is idle on them.

The one exception at the start is a **past leaver**. That's someone who, by what was known on the
replay's first day, is away as a leaver and left before that day's billing period. In all three costs
they start as a viewer with no license, as if given notice on the day they left, and that isn't counted
as a downgrade. **So a replay may leave out a license that you still paid for,** as when their notice
ran past the billing date, the contract allowed no reduction, or you had asked for their license back.

NOTES.md has the finer rules, and AGENTS.md is a map of the code.
