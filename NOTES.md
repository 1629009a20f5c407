# Notes

## Open questions
- **How does a notice reach its person?** SPEC.md names no mail server, chat or design tool API, so
  the service calls nothing. It publishes each notice and license change in a feed for the team to
  relay and apply, and shows each person their own. A notice runs from the day it's published.
- **Saved compared with what?** Past invoices aren't loaded, so a replay compares its policy with
  two other replays of the same history: the policy in force, and reclaiming nothing.
- **How does the vendor charge for part of a billing period?** We assume by the day, with each bill
  rounded once, half a cent up, and that licenses can be given up only on a billing date.

## Rules that must always hold
1. Nobody is downgraded while they are the only editor of a shared library.
2. A free license is always reused before another is bought, and every editor has a license.
3. Nobody is downgraded before their notice has run out, or if they edited during it.
4. Whoever asks for their license back gets it at once.
5. A replay makes each decision using only the activity known by that date.
6. A replay's costs are exact to the cent.
7. Only the design system team sees or changes anything about other people.
