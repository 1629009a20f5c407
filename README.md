# Reclaiming idle editor licenses

An HTTP service that moves a design team's paid editor licenses between people. It sorts people by
working rhythm, downgrades idle ones to viewer after a notice, gives a license back on request, and
replays the past year to show what another policy would have saved and whom it would have locked out.
It doesn't call the design tool or send mail: the team reads its decisions from `/events`.

## Running it

    stet build
    TEAM_TOKENS=team:[REDACTED] tmp/main

`TEAM_TOKENS` lists the design system team's `name:token` pairs, with commas between them. `HOST`,
`PORT` and `DATA` default to 127.0.0.1, 8080 and the folder data. In another terminal:

    api() { path=$1; shift; curl -sS "127.0.0.1:8080$path" -H 'Authorization: Bearer [REDACTED]' "$@"; }

    api /contract -X PUT --json '{"terms": [{"from": "2026-01-01", "price": 270.00}],
      "billing_dates": ["2026-01-01", "2026-04-01", "2026-07-01", "2026-10-01", "2027-01-01"]}'
    api /people --json '{"people": [{"id": "ana", "editor_since": "2026-01-01"},
      {"id": "bia", "editor_since": "2026-01-01"}]}'
    api /libraries/icons -X PUT --json '{"maintainers": ["ana"], "since": "2026-01-01"}'
    api /activity --data-binary $'person,date\nana,2026-01-05\nbia,2026-01-05\nbia,2026-09-21\n'

    api /replays --json '{"policy": {"reclaim": "stopped"}}'  # saves 510.65, with one lockout
    api /policy -X PUT --json '{"reclaim": "stopped"}'        # Bia gets notice. Ana's library needs her.
    api /events

## Routes

| For the team | |
|-|-|
| `PUT`, `GET /contract` | `billing_dates`, and `terms`. Each set of terms is `from` a billing date, with a `price` for one license for one period, and optionally `minimum_licenses` and `reduces_only_at_renewal`. New terms are a renewal |
| `POST /people` | Adds editors. `editor_since` defaults to today |
| `GET /people` | Each person's role, rhythm, idle days and `downgrade_on` date |
| `PUT /libraries/:name`, `GET /libraries` | A shared library's `maintainers`, `since` a date or from today. Those who hold a license are its editors |
| `POST /activity?through=DATE` | CSV with the columns `person`, `date` and optionally `known_on`. `through` says that all activity up to that day has now been loaded, and defaults to yesterday. If you send several files, give all but the last an old date |
| `PUT`, `GET /policy` | The policy in force. At first it reclaims nobody |
| `POST /replays` | Replays a `policy`, optionally `from` and `to` dates, beside the current policy and no reclaiming. It gives each one's bills and lockouts, the savings, and who was affected when |
| `GET /licenses` | How many are paid for, in use and free |
| `GET /events?after=N&limit=N` | Every notice, downgrade, reuse, purchase and reduction, in order |
| `POST /people/:id/license` | Ends a person's notice, or gives their license back |
| `POST`, `DELETE /people/:id/key` | Issues or revokes the person's own bearer key |

| With a person's key | |
|-|-|
| `GET /me` | Their role, rhythm and notice |
| `POST /me/license` | Keeps their license, or gives it back at once |

There can be 5,000 people, 500 libraries of 100 maintainers, 8 MiB in a file and 731 days in a replay.

## A policy

| Field | Default | |
|-|-|-|
| `reclaim` | | `nobody`, `stopped` or `stopped_and_monthly` |
| `stopped_after_days` | 60 | Someone idle this long has **stopped** |
| `daily_edit_days`, `window_days` | 12, 60 | Anyone else is a **daily** user if they edited on 12 of the 60 days up to their last edit, so a holiday doesn't change that. The rest are **monthly** visitors, or **new** if they haven't edited |
| `monthly_idle_days` | 14 | How long a monthly visitor is idle before they get notice |
| `notice_days` | 7 | From a notice to its downgrade |
| `waits_for_billing` | false | Puts each downgrade off until the last day of its billing period |

The policy is applied at midnight in Brasília, and whenever it, a library or the activity changes.
On a billing date, free licenses are given up as far as the contract allows.

## What's checked

**Proved,** for the code that both the live service and a replay run:
- No downgrade leaves a library without an editor. Finding a day's libraries is only tested.
- A person who is added or restored gets a newly bought license if and only if none is free, and
  there are never more editors than licenses.
- A notice is at least as long as the policy says. Nobody is downgraded until it has run out and
  the activity of all its days is known, or if they're known to have edited since it was given.
- Asking leaves a person an editor with no notice.
- The activity that a decision is given never includes an edit that became known after its date.
  Working out when an edit became known is only tested.
- Each bill is the exact price of its license-days, to the nearest cent, and a cost is the sum of its
  bills. Counting each day's licenses, subtracting the savings and writing the reply are only tested.

**Checked on every saved change:** no downgrade takes a library's last editor or comes before its
date, and no license above the contract's minimum is added while one is free.

**Only tested:** rhythms, who gets notice, and lockouts (against a plain model); that changing the
future changes no earlier decision; that a replay matches the live service; who may call each route;
crashes and simultaneous requests; and the largest sizes.
