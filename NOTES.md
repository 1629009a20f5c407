# Notes

## Open questions
- **When did a late edit from before the first load become known?** Without `known_on` we say the
  next day, so that history can be loaded over several days. A replay then goes by an edit that the
  live service didn't have, and can show fewer downgrades. Loading an edit again without its
  `known_on` also moves it earlier, for good. We could require `known_on` for such edits instead.
- **Does an imported person bring a license of their own?** We assume that they took a free one if
  there was any. If they brought their own, the next person is bought a license while one is free.
  They also count as idle at once, so they can get notice before their activity is loaded.
- **Should a library that's handed to viewers get an editor back?** It doesn't, even if the handover
  is backdated to before their downgrade. `GET /libraries` shows it with no editors until one asks.
- **Should a downgrade that misses its billing date wait for the next?** With `waits_for_billing` it
  needs a load on the period's last day. Otherwise it's made at the next load, and saves nothing in
  that period unless its license is reused.
- **Should a replay leave out the days before the earliest loaded edit?** It bills them, and nobody
  is idle on them, so with three months of activity, a year's savings are those of three months.
- **Does rule 4 have to hold on a full disk?** It does only while the store's reserve lasts, which for
  a large team is a few requests. A row for each seat would stretch that, but needs a migration.
- **How does a notice reach its person?** SPEC.md names no mail server, chat or design tool API, so
  the service calls nothing. It publishes each notice and license change in a feed for the team to
  relay and apply, and shows each person their own. A notice runs from the day it's published.
- **Saved compared with what?** Past invoices aren't loaded, so a replay compares its policy with
  two other replays of the same history: the policy in force, and reclaiming nothing.
- **How does the vendor charge for part of a billing period?** We assume by the day, with each bill
  rounded once, half a cent up, and that licenses can be given up only on a billing date.
- **May a person know that they're a library's only editor?** `GET /me` says so, and getting no notice
  would tell them anyway, but it reveals that the library's other maintainers are viewers. We take
  that as a fact about the person, and likewise the day from which their idle days are counted,
  which can be that of someone else's edit.
- **Does the minimum outlast the contract?** We assume so. While no contract covers the day, the
  licenses that are paid for stay as they were.

## Rules that must always hold
1. Nobody is downgraded while they are the only editor of a shared library.
2. A free license is always reused before another is bought, and every editor has a license.
3. Nobody is downgraded before their notice has run out, or if they edited during it.
4. Whoever asks for their license back gets it at once.
5. A replay makes each decision using only the activity known by that date.
6. A replay's costs are exact to the cent.
7. Only the design system team sees or changes anything about other people.

## Other rules
- Days are Brasília's (UTC−3), and all amounts are in the contract's one currency.
- Idle days run from a person's joining, last edit or last request, whichever is latest, up to the
  last day with complete activity. Days before the earliest loaded edit don't count.
- A downgrade waits until activity is loaded through the day before it's due.
- A notice is withdrawn if its person edits or asks, becomes a library's only editor, or is no longer
  someone that the policy reclaims. Otherwise it keeps its date when the policy changes.
- If all of a library's editors are due on one day, it keeps the one who has been idle least.
- A viewer gets their license back when an edit of theirs from their notice on is loaded.
- An edit dated today counts as asking for the license, and counts toward a rhythm from tomorrow.
- Without `known_on`, an edit from before the day of the first load counts as known the next day, and
  a later one from the day it's loaded. An edit that's loaded twice keeps the earlier date.
- A file is refused whole if a line has an unknown person, a future date, or one before `editor_since`.
- A file's other columns are ignored. But it's refused if it has no `known_on` and another column
  starts with "know", or if it's sent with a query that has no `through`.
- An id is in lower case. Adding someone again can only move their `editor_since` earlier. Someone
  added with a past date is published as `imported`, since their license isn't a new purchase.
- A library's name can't have a slash.
- People and libraries aren't deleted. For a leaver, revoke their key and hand over their libraries,
  and they're reclaimed as stopped. For a retired library, set no maintainers.
- Setting a library's maintainers `since` a date replaces what was recorded from that date on.
- If a contract and the one that it replaces both cover today, it corrects the minimum at once.
- A contract that's loaded on one of its billing dates gives up free licenses then, if midnight didn't.
- Outside the contract's billing dates, or if one has passed while the service was down or before it
  was loaded, no license is given up, but reclaiming goes on.
- A replay defaults to the contract's latest 365 days up to the last with complete activity, and bills
  only its days. It starts with everyone who had joined as an editor, even if they were a viewer then.
- In a replay, nobody answers a notice except by editing. A lockout is a day on which a viewer came
  to edit, and they get a license back that day.
