# Reviews

## 2027-01-07, a second look (d3bc108)

**One bug was found.**

### Bug: a program that calls `write` can't be released
**Input.** Follow README.md in a new project, with stet 20270105-b000e3838:

    stet new app tool && cd app
    rm src/* test/*
    stet add DIR booking/calendar_file
    # Save the README's first example as src/main.stet.
    stet release

**The right answer** is a program in out/. SPEC.md asks for "a package that other programs import",
and `stet release` is how they ship. The same steps pass with the package as it was before reminders
(349a73f), once the example's `reminders` line is left out.

**What it did.** It built nothing, and blamed a line of the package:

    deps/booking.calendar_file/src/values.stet:126: not proved: no proof was found. The search reached its limit where the function ends at line 136, on the path where `seconds > 0` (line 135).
      It couldn't prove `reader.read_duration(result.bytes) == some(length.seconds())` when `length >= 0s`.
      28 more claims are held up by this one, …
    release: FAILED: the claim at deps/booking.calendar_file/src/values.stet:126 isn't proved.

- It failed on every try: with an empty cache, with `--thorough`, and with the package's proofs/found/
  copied in. The caller's `stet prove --thorough` fails on the same claim.
- The README's second example fails too, and so does a library that's released for Python. With no
  call of `write`, that example is released.
- The first example is released with a5319e2, and not with 0b0dc67, where a proof was still to be
  mended. It has failed on this claim since f517b99.
- It only shows in another project. The package's own `stet release` passes, and so does its demo's.
  So do a caller's `stet build`, `stet run`, `stet test` and `stet prove deps`.

### What else was tried
All of it went through callers in other projects, which aren't committed. No answer was wrong.
- 4,000 timetables against a new search of every rule, most of them around real skipped times, such
  as Santiago's midnight, Lord Howe's half hour and Apia's lost day. Each rule had the fewest
  exceptions, and at one time of day ties went as NOTES.md says. Order and repeats changed no byte.
- 600 rounds of load, update, write and save in JavaScript and Wasm builds, which gave the native bytes.
- A missing series with moves, ended at, just before and just after each start. It kept its location,
  description and people, which the last review found that no test checks.
- python-dateutil's own reader of a VTIMEZONE, on four short series in each of 596 zones.
- A saved list that was indented and sorted, given a byte-order mark, or passed through Node.
- School years with holidays, shifts of four days on and four off, 80,000 times of day, a stray date in
  9999, and 100,000 classes. The slowest took 9 s, for 1,000 series with a year of shifts each. The
  most memory was 750 MB.

### For the owner to decide
These add to the last review's seven. There's still no calendar app here to try a file in.

8. **Should one empty timetable mark a calendar for good?** 100 weekly classes of 30 sessions, each with
   20 attendees, are updated with `[]`, as after a failed query. That cancels every session to come,
   with no error. A minute later the real list restores them, but each keeps an event of its own. The
   file goes from 100 events and 151 kB to 2,800 events and 4.3 MB.
9. **Should one old series be able to stop every update?** A saved series has a start that the clocks
   skip, as it could after a change to the tz database. `update` then fails, though today's list
   doesn't name that series. The README gives no way out, and warns against starting again.
10. **Should a VTIMEZONE describe only its own sessions' months?** For a class in July 2027,
    Europe/Berlin is defined as +0200 from 28 March, with no end. An app that keeps the first
    definition of a name would show a winter class from a later file an hour early.
11. **Should a pasted address be refused?** `mailto:ann@example.org`, `<ann@example.org>`, two addresses
    with a comma between them, and one that ends in a no-break space are all accepted. Each is written
    as one address that isn't Ann's, such as `mailto:mailto%3Aann@example.org`.

## 2027-01-07, after reminders (dc7915d)

**No bug was found.**

### What was tried
All of it went through built callers, which aren't committed.
- Both of the README's examples, from a new project, and the second with a saved list cut short.
- 400 daily sessions in each of the 598 zones, at times that the clocks skip or repeat, in years from
  1900 to 9999. Each file was read by its own VTIMEZONE, and compared with Python's reading of
  Stet's tz database.
- 8,000 timetables built from a known rule, most with sessions dropped or added. python-dateutil
  gave back the starts, and no rule that was found was worse than the known one.
- 3,000 runs of seven rounds of load, update, write and save, across a change of the clocks, with
  moves, cancellations, reminders and missing series. An app that skips some files and never deletes
  an event showed the right sessions and alarms, and revisions rose just when events changed.
- The first and last years, the furthest lengths and reminders, odd zone names and addresses, text
  that looks like a calendar or a saved list, and a saved list that's doubled or damaged.
- 10,000 classes, 100,000 moves, 100,000 attendees and a 20 MB description. Each round took under 3 s.

### For the owner to decide
Each of these follows from README.md or NOTES.md, and could still hurt a user. Times are in
Europe/Berlin in 2027. The files were seen, but no calendar app was at hand to try them in.

1. **Should a class with nothing left to attend still carry an alarm?** Take one session on 5 January,
   listed in `cancelled`, with a reminder. The series' own event starts then, has no status and has
   the VALARM, as the ticket asks. Only a second event cancels it, so an app that ignores that one
   calls the customer to the class. The same goes for a class that `update` ends partway through.
2. **Should the first session ever come before DTSTART?** 2, 12, 19 and 26 January at 18:00 give a
   DTSTART of the 12th and an RDATE of the 2nd. A strict app may drop the first class.
3. **Should dropped sessions decide the pattern?** A class is at 18:00 on 5, 12, 19 and 26 January. It's
   missing from an update on the 6th, and back on the 7th with its last three sessions at 19:00.
   The rule stays weekly at 18:00, with three cancelled events, and every session to come is an
   RDATE. An app that lacks RDATE shows none of them.
4. **Should a past session that took place turn into a cancelled one?** 5 January is moved to the 6th.
   On the 8th, today's list has only the sessions to come. The event on the 6th becomes a cancelled
   one on the 5th, with no error. A caller that only lists future sessions will always meet this.
5. **Should the repeated hour pass with no error?** Two sessions at 02:30 on 31 October, an hour apart,
   are written as one. A caller with only the later one gets a session an hour early. The README's
   way out is UTC, which `update` refuses once the series has had a move or a cancellation.
6. **Is a zone's other name a change of zone?** With one session cancelled, going from Europe/Kiev to
   Europe/Kyiv fails the whole update as `time_zone_changed`, though the clocks are the same.
7. **Are irregular dates fast enough?** 1,000 series of 30 random dates in a year took 12 s to write,
   where 10,000 weekly ones took 1.5 s. One series of 32,000 random dates took 41 s.

### What's called proved
Slips were put into a scratch copy of `update`. Every claim was still proved when it ignored today's
time zone, altered the title and so raised the revision on every call, sent today's moves back to
their original starts, or blanked a missing series' title and attendees. The committed code does none
of these, but README.md could be read as ruling some of them out, and has been corrected.

One slip also passed all 107 tests: a missing series that's ended partway through lost its location,
description, organizer and attendees. That wants a test or a claim.
