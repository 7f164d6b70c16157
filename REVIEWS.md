# Reviews

## 2027-01-07, after reminders (dc7915d)

**No bug was found.**

### What was tried
All of it went through built callers, which aren't committed.
- Both of the README's examples, from a new project, and the second with a saved list cut short.
- 400 daily sessions in each of the 598 zones, at times that the clocks skip or repeat, in years from
  1900 to 9999. Each file was read by its own VTIMEZONE, and compared with Python's reading of
  Stet's tz database.
- 8,000 timetables built from a known rule, most with sessions dropped or added. python-dateutil
  gave back the starts, and no rule that was found was worse than the known one.
- 3,000 runs of seven rounds of load, update, write and save, across a change of the clocks, with
  moves, cancellations, reminders and missing series. An app that skips some files and never deletes
  an event showed the right sessions and alarms, and revisions rose just when events changed.
- The first and last years, the furthest lengths and reminders, odd zone names and addresses, text
  that looks like a calendar or a saved list, and a saved list that's doubled or damaged.
- 10,000 classes, 100,000 moves, 100,000 attendees and a 20 MB description. Each round took under 3 s.

### For the owner to decide
Each of these follows from README.md or NOTES.md, and could still hurt a user. Times are in
Europe/Berlin in 2027. The files were seen, but no calendar app was at hand to try them in.

1. **Should a class with nothing left to attend still carry an alarm?** Take one session on 5 January,
   listed in `cancelled`, with a reminder. The series' own event starts then, has no status and has
   the VALARM, as the ticket asks. Only a second event cancels it, so an app that ignores that one
   calls the customer to the class. The same goes for a class that `update` ends partway through.
2. **Should the first session ever come before DTSTART?** 2, 12, 19 and 26 January at 18:00 give a
   DTSTART of the 12th and an RDATE of the 2nd. A strict app may drop the first class.
3. **Should dropped sessions decide the pattern?** A class is at 18:00 on 5, 12, 19 and 26 January. It's
   missing from an update on the 6th, and back on the 7th with its last three sessions at 19:00.
   The rule stays weekly at 18:00, with three cancelled events, and every session to come is an
   RDATE. An app that lacks RDATE shows none of them.
4. **Should a past session that took place turn into a cancelled one?** 5 January is moved to the 6th.
   On the 8th, today's list has only the sessions to come. The event on the 6th becomes a cancelled
   one on the 5th, with no error. A caller that only lists future sessions will always meet this.
5. **Should the repeated hour pass with no error?** Two sessions at 02:30 on 31 October, an hour apart,
   are written as one. A caller with only the later one gets a session an hour early. The README's
   way out is UTC, which `update` refuses once the series has had a move or a cancellation.
6. **Is a zone's other name a change of zone?** With one session cancelled, going from Europe/Kiev to
   Europe/Kyiv fails the whole update as `time_zone_changed`, though the clocks are the same.
7. **Are irregular dates fast enough?** 1,000 series of 30 random dates in a year took 12 s to write,
   where 10,000 weekly ones took 1.5 s. One series of 32,000 random dates took 41 s.

### What's called proved
Slips were put into a scratch copy of `update`. Every claim was still proved when it ignored today's
time zone, altered the title and so raised the revision on every call, sent today's moves back to
their original starts, or blanked a missing series' title and attendees. The committed code does none
of these, but README.md could be read as ruling some of them out, and has been corrected.

One slip also passed all 107 tests: a missing series that's ended partway through lost its location,
description, organizer and attendees. That wants a test or a claim.
