# Notes

## Open questions
None.

## Rules that must always hold
1. Nobody is downgraded while they are the only editor of a shared library. Once the policy has been
   applied, every library that has maintainers has an editor.
2. A free license is always reused before another is bought, and every editor has a license.
3. Nobody is downgraded before their notice has run out, or if they edited during it.
4. Whoever asks for their license back gets it at once, unless a full disk keeps it from being saved.
5. A replay makes each decision using only the activity known by that date. After the day of the
   first notice, a load without `known_on` never changes which edits count as known on an earlier day.
6. A replay's costs are exact to the cent.
7. Only the design system team sees or changes anything about other people.

## Other rules
- Days are Brasília's (UTC−3), and all amounts are in the contract's one currency.
- Part of a billing period is charged by the day. Each bill is rounded once, half a cent up.
- Idle days run from a person's joining, last edit or last request, whichever is latest, up to the
  last day with complete activity. Days before the earliest loaded edit don't count.
- A notice runs from the day it's published in the feed.
- A downgrade waits until activity is loaded through the day before it's due.
- A notice is withdrawn if its person edits or asks, becomes a library's only editor, or is no longer
  someone that the policy reclaims. Otherwise it keeps its date when the policy changes.
- If all of a library's editors are due on one day, it keeps the one who has been idle least.
- A library with no editor gets back the maintainer who has been idle least, or on a tie the id that
  sorts last. That follows the downgrades and the licenses given back for an edit, and comes before
  notices. Libraries go in order of name, and someone who is back for one serves their others too.
- Such a return is published as `restored`. It isn't a request, so their idle days run on.
- A viewer gets their license back when an edit of theirs from their notice on is loaded.
- An edit dated today counts as asking for the license, and counts toward a rhythm from tomorrow.
  Its person's libraries need nobody else back.
- Without `known_on`, an edit counts as known from the day it's loaded. The exception is history: an
  edit from before the day of the first load, that's loaded by the end of the first notice's day or
  while there has been no notice. That's known the next day. No edit is known before the day after it.
- A row without `known_on` leaves an edit that an earlier load stored as it is. Otherwise an edit
  that's loaded twice keeps the earlier date.
- A file is refused whole if a line has an unknown person, a future date, or one before `editor_since`.
- A file's other columns are ignored. But it's refused if it has no `known_on` and another column
  starts with "know", or if it's sent with a query that has no `through`.
- An id is in lower case. Adding someone again can only move their `editor_since` earlier. Someone
  added with a past date is published as `imported`, since their license isn't a new purchase.
  They take a free license if there is one.
- `GET /me` tells a person whether they're a library's only editor, and their idle days, which can
  run from someone else's edit. Under rule 7, both are facts about that person.
- A library's name can't have a slash.
- People and libraries aren't deleted. For a leaver, revoke their key and hand over their libraries,
  and they're reclaimed as stopped. For a retired library, set no maintainers.
- Setting a library's maintainers `since` a date replaces what was recorded from that date on.
- The minimum outlasts the contract: while none covers the day, what's paid for stays as it was.
- If a contract and the one that it replaces both cover today, it corrects the minimum at once.
- A contract that's loaded on one of its billing dates gives up free licenses then, if midnight didn't.
- Outside the contract's billing dates, or if one has passed while the service was down or before it
  was loaded, no license is given up, but reclaiming goes on.
- A replay defaults to the contract's latest 365 days up to the last with complete activity, and bills
  only its days. It starts with everyone who had joined as an editor, even if they were a viewer then.
- A replay bills the days before the earliest loaded edit too, and nobody is idle on them. Its
  `activity_from` is that edit's date, whenever it became known and whichever days are replayed.
- In a replay, nobody answers a notice except by editing. A lockout is a day on which a viewer came
  to edit, and they get a license back that day.
- In a replay, a library's returning editor is billed, and isn't a lockout. Maintainers who join later
  don't count, and a library needs nobody back on a day when one of its maintainers joins.
- A replay applies the policy once a day, with that day's load and handovers together.
