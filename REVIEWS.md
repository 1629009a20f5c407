# Reviews

Each review describes the program as it was then. The bug and questions 1, 7, 10 and 11 have since
been fixed, and the owner has settled the rest as the program behaves.

## 2027-01-09, at c424a0e

One bug was found, and the program wasn't changed.

**Tried on the built program:** README.md's example; odd CSV, JSON, ids, names, dates and queries;
strangers and a person's key on the team's routes; a repeated request; 60 requests and hand-backs from
eight callers at once; a kill and restart; and data that was cut short, linked or opened twice. With
5,000 people, 500 libraries and 2.6 million edits, a replay of 731 days took under 7 s and held up no
request for a license. **Tried on the simulated clock:** contracts that are replaced, leave, leavers and
hand-backs beside libraries, late history, and being down over a billing date and a day back.
A full disk and an upgrade of old data weren't tried.

Each case below starts on 2027-03-01, and a date with no year is in 2027. Unless it says otherwise, ana
and bia are editors since 2026-10-01 who last edited on 02-26, the policy is `stopped`, the billing dates
are 2026-10-01, 01-01, 04-01 and 07-01 at 270.00, and a file with no rows is loaded every later morning.

### Bug: before the contract's first billing date, `waits_for_billing` waits a whole period too long

- **Input:** ana's one edit is on 2026-10-05. Load the coming contract, by itself or in place of the
  usual one: `{"billing_dates": ["2027-04-01", "2027-07-01", "2027-10-01"], "terms": [{"from":
  "2027-04-01", "price": 270.00}]}`. Then put `{"reclaim": "stopped", "waits_for_billing": true}` in force.
- **Right answer:** her notice is due on 03-08, or 03-31 at the latest, and her license is given up on
  04-01. README.md puts a downgrade off to the last day of "its billing period", and 03-08 isn't in the
  period that starts on 04-01. NOTES.md says that outside the billing dates "reclaiming goes on". The
  program itself gives 03-08 if that contract is loaded just after the policy, and 03-31 under the usual one.
- **What it did:** her notice was due on **06-30**, and no license was given up until 07-01, which wastes
  270.00. With yearly billing it's a year: on 2027-01-09, with billing dates 2027-02-01 and 2028-02-01,
  the built program gave a notice that's due on 2028-01-31.

### For the owner to decide

Each of these was seen, and could hurt a user. README.md or NOTES.md allows all but 9 and 10, on which
they're silent.

1. **Should recording one absence erase another?** Ana is a leaver from 03-03, and her key gets 401. On
   03-15 the team records her holiday of 2026-12-01 to 2026-12-20, with `known_on` 2026-11-20, as
   README.md advises. Her leaving is forgotten with no warning: her key works again, and gets her a
   license. If she's on leave until 04-12 instead, recording that holiday, or her next one in June,
   leaves her a viewer on her day back.
2. **May an edit from the day of handing back undo it, by way of a library?** The ticket and rule 9 say
   never. Ana and bia maintain a library, both are away from 03-03 until 04-12, and no policy is in
   force. Ana hands back on 03-03. When her edit of 03-03 is loaded on 03-04, it ends her absence, and
   she's `restored`. Without that edit, she stays a viewer and a license is given up on 04-01.
3. **Should a hand-back that was accepted last?** This is an open question in NOTES.md. Ana hands back on
   her `back_on`, and that day's next load restores her. Or she shares a library with bia, a leaver from
   03-02, and hands back on 03-08. Caio is added and takes her license, and at midnight one is bought for her.
4. **Should one edit keep a leaver's license for good?** With no policy in force, ana is a leaver from
   03-03 and edits on that day. Her notice is withdrawn, and she's still an editor on 07-02.
5. **Should a leaver's notice end the loading of history?** Before there's any policy or activity, caio is
   added like the others, and recorded as a leaver from 03-01. The history is loaded on 03-02: ana on
   2026-10-05, and bia and caio on 2026-11-20 and 01-10. A replay of `stopped` then saves 0.00, and not
   180.00, though its `activity_from` still says 2026-10-05.
6. **Should a replay take days as complete that the first load said weren't?** The first load has ana's
   edits of 2026-10-05 and 01-25 and bia's of 2026-10-05, with `through=2027-01-31`. Under
   `stopped_and_monthly`, bia gets notice. On 03-02, ana's weekly edits from 02-01 on are loaded. She
   never had a notice, but a replay from 02-01 downgrades her on 02-16 and counts a lockout on 02-22.
7. **Should a replay bill for people who had already left?** Ana is on record as a leaver from 03-03, known
   on 03-01, and her license was given up on 04-01. A replay from 04-01 to 06-30 costs 540.00 under the
   current policy, where 270.00 was paid.
8. **Should missing one day cost a period?** If the service is down for all of 04-01, or with
   `waits_for_billing` nothing is loaded on 03-31, an idle license isn't given up, and nothing says so.
9. **Should correcting a billing date move the notices that wait for it?** Ana last edited on 2026-10-05,
   and the contract's dates are mistyped as 2026-10-01, 01-01 and 2028-04-01. With `waits_for_billing`, her
   notice is due on 2028-03-31, and stays so though the contract is corrected at once.
10. **Should a `known_on` in the wrong place be refused, as a misspelled one is?** `PUT` takes an absence's
    `known_on` in the body. Sent the same way to `DELETE /people/ana/absence`, it's ignored, with 204,
    and replays go on counting the mistaken absence. It also gets 200 beside `through` in a load's query.

## 2027-01-09, a second review, at 7d7b711

No new bug was found, and the program wasn't changed. The bug and the ten questions above are still open.

**Tried on the built program:** data from four earlier releases (8a31c5f, a757b15, dbefcf1 and 6b16aed),
each after a clean stop and after a kill. It all opened, with the same people, keys, feed and replays.
A kill during a large load kept all of it or none. Also tried were idempotency keys that are repeated or
shared, more kinds of broken CSV, an upload cut short, the calendar's ends, and policies with the widest
windows. With 5,000 people and ten years of edits (13 million), a daily load took 0.06 s and the hardest
replay 17 s, and six replays at once held up no request for a license.
**Tried on the simulated clock and disk:** a full disk over a day back and a billing date, a clock that
jumps ahead and back, loads that catch up, and corrections to libraries and `editor_since`.
Restoring a backup wasn't tried.

### More for the owner to decide

Each of these was seen, and could hurt a user. README.md or NOTES.md allows 11 to 17, and they're silent
on the rest. The cases start as those above do.

11. **Should recording a library's past erase its present?** Ana's one edit is on 2026-10-05, and she has
    been the only maintainer of icons since 02-01. To fill in its history, the team records bia as its
    maintainer since 2026-10-01. That gets 204 and makes bia the maintainer today, and ana, who really
    is its only editor, is downgraded on 03-08. Question 1 is the same for absences.
12. **Should a replay warn that a library has no history?** No policy is in force. Ana edited on
    2026-10-05, and bia on that day, 2026-11-20 and 01-10. Ana has always been icons' only maintainer,
    but it's loaded without `since`. A replay of `stopped` downgrades her on 2026-12-12 and saves
    177.00. With `since` 2026-10-01, it saves 0.00.
13. **Should `known_on` make late history complete?** No policy is in force, and the only load on 03-01
    is a trial with no rows. On 06-30 all the history is loaded, each edit with the next day as its
    `known_on`: both on 2026-10-05, 2026-11-20 and 01-10, and bia on 03-05, 04-25 and 06-15. A replay of
    `stopped` saves 0.00, with no warning. Without the trial it saves 267.04, and nothing takes a load back.
14. **Should an `editor_since` that's too early be correctable?** No policy is in force, and ana and bia
    edited on 2026-10-05, 2026-11-20 and 01-10. Caio joined on 02-15 and edited on 02-16, but is added
    with 2026-02-15. Adding him again with the right date gets 204 and changes nothing. A replay of
    `stopped` then shows 138.00 saved and a lockout, and `no_reclaiming` costs 1,341.00, not 936.00.
15. **Should a holiday buy a license for someone who had stopped?** Ana's one edit is on 2026-10-05, and
    her license is given up on 04-01. She's recorded as away from 04-05 and back on 04-07. One is then
    bought for her, and she holds it unused until 06-14.
16. **Should the team's loads use up a full disk's reserve?** NOTES.md says that it's kept for those who
    ask for a license, and refuses a hand-back for that reason. With 300 more people, 16 daily loads
    were accepted on a full disk, and then the first request for a license got 507. The nightly job
    can't use the reserve, so a disk that's full for all of 04-01 gives up no license, as in question 8.
    `/healthz` says 200 on a full disk.
17. **Should a late downgrade wait for the activity to catch up?** Ana's notice is due on 03-08, and
    nothing is loaded until 03-20. A file with `through=2027-03-10` then downgrades her, though she
    edited on 03-15. The next file restores her.
18. **Should one load under a wrong clock be undoable?** The machine's clock is a year ahead for one
    load, and is then put right. `activity_through` stays at 2028-02-28, so downgrades no longer wait
    for loads: ana, on leave from 03-03, is downgraded on 03-10 with nothing loaded since 03-01. On
    04-02, a replay with no dates bills through 06-30, and has downgrades in May.
19. **Should a file that has lost its line ends be refused?** `curl -d @file`, in place of
    `--data-binary`, strips them. A short file with the columns `person,date,file` then reads as one
    header. It gets 200 with `rows` 0, and vouches for every day through yesterday. On the built program,
    two people whose edits of that week were in the file then got notice.
20. **Should a person's key be able to grow the feed without limit?** On the built program, one key that
    handed back and asked in turn added 178,908 events in 20 s. None is ever removed, and the team has
    to read through them all to reach the next decision.
