# Reviews

## 2027-01-09, at c424a0e

One bug was found, and the program wasn't changed.

**Tried on the built program:** README.md's example; odd CSV, JSON, ids, names, dates and queries;
strangers and a person's key on the team's routes; a repeated request; 60 requests and hand-backs from
eight callers at once; a kill and restart; and data that was cut short, linked or opened twice. With
5,000 people, 500 libraries and 2.6 million edits, a replay of 731 days took under 7 s and held up no
request for a license. **Tried on the simulated clock:** contracts that are replaced, leave, leavers and
hand-backs beside libraries, late history, and being down over a billing date and a day back.
A full disk and an upgrade of old data weren't tried.

Each case below starts on 2027-03-01, and a date with no year is in 2027. Unless it says otherwise, ana
and bia are editors since 2026-10-01 who last edited on 02-26, the policy is `stopped`, the billing dates
are 2026-10-01, 01-01, 04-01 and 07-01 at 270.00, and a file with no rows is loaded every later morning.

### Bug: before the contract's first billing date, `waits_for_billing` waits a whole period too long

- **Input:** ana's one edit is on 2026-10-05. Load the coming contract, by itself or in place of the
  usual one: `{"billing_dates": ["2027-04-01", "2027-07-01", "2027-10-01"], "terms": [{"from":
  "2027-04-01", "price": 270.00}]}`. Then put `{"reclaim": "stopped", "waits_for_billing": true}` in force.
- **Right answer:** her notice is due on 03-08, or 03-31 at the latest, and her license is given up on
  04-01. README.md puts a downgrade off to the last day of "its billing period", and 03-08 isn't in the
  period that starts on 04-01. NOTES.md says that outside the billing dates "reclaiming goes on". The
  program itself gives 03-08 if that contract is loaded just after the policy, and 03-31 under the usual one.
- **What it did:** her notice was due on **06-30**, and no license was given up until 07-01, which wastes
  270.00. With yearly billing it's a year: on 2027-01-09, with billing dates 2027-02-01 and 2028-02-01,
  the built program gave a notice that's due on 2028-01-31.

### For the owner to decide

Each of these was seen, and could hurt a user. README.md or NOTES.md allows all but 9 and 10, on which
they're silent.

1. **Should recording one absence erase another?** Ana is a leaver from 03-03, and her key gets 401. On
   03-15 the team records her holiday of 2026-12-01 to 2026-12-20, with `known_on` 2026-11-20, as
   README.md advises. Her leaving is forgotten with no warning: her key works again, and gets her a
   license. If she's on leave until 04-12 instead, recording that holiday, or her next one in June,
   leaves her a viewer on her day back.
2. **May an edit from the day of handing back undo it, by way of a library?** The ticket and rule 9 say
   never. Ana and bia maintain a library, both are away from 03-03 until 04-12, and no policy is in
   force. Ana hands back on 03-03. When her edit of 03-03 is loaded on 03-04, it ends her absence, and
   she's `restored`. Without that edit, she stays a viewer and a license is given up on 04-01.
3. **Should a hand-back that was accepted last?** This is an open question in NOTES.md. Ana hands back on
   her `back_on`, and that day's next load restores her. Or she shares a library with bia, a leaver from
   03-02, and hands back on 03-08. Caio is added and takes her license, and at midnight one is bought for her.
4. **Should one edit keep a leaver's license for good?** With no policy in force, ana is a leaver from
   03-03 and edits on that day. Her notice is withdrawn, and she's still an editor on 07-02.
5. **Should a leaver's notice end the loading of history?** Before there's any policy or activity, caio is
   added like the others, and recorded as a leaver from 03-01. The history is loaded on 03-02: ana on
   2026-10-05, and bia and caio on 2026-11-20 and 01-10. A replay of `stopped` then saves 0.00, and not
   180.00, though its `activity_from` still says 2026-10-05.
6. **Should a replay take days as complete that the first load said weren't?** The first load has ana's
   edits of 2026-10-05 and 01-25 and bia's of 2026-10-05, with `through=2027-01-31`. Under
   `stopped_and_monthly`, bia gets notice. On 03-02, ana's weekly edits from 02-01 on are loaded. She
   never had a notice, but a replay from 02-01 downgrades her on 02-16 and counts a lockout on 02-22.
7. **Should a replay bill for people who had already left?** Ana is on record as a leaver from 03-03, known
   on 03-01, and her license was given up on 04-01. A replay from 04-01 to 06-30 costs 540.00 under the
   current policy, where 270.00 was paid.
8. **Should missing one day cost a period?** If the service is down for all of 04-01, or with
   `waits_for_billing` nothing is loaded on 03-31, an idle license isn't given up, and nothing says so.
9. **Should correcting a billing date move the notices that wait for it?** Ana last edited on 2026-10-05,
   and the contract's dates are mistyped as 2026-10-01, 01-01 and 2028-04-01. With `waits_for_billing`, her
   notice is due on 2028-03-31, and stays so though the contract is corrected at once.
10. **Should a `known_on` in the wrong place be refused, as a misspelled one is?** `PUT` takes an absence's
    `known_on` in the body. Sent the same way to `DELETE /people/ana/absence`, it's ignored, with 204,
    and replays go on counting the mistaken absence. It also gets 200 beside `through` in a load's query.
