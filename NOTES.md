# Notes

## Open questions about the spec
None.

## Rules that must always hold
1. My calendar shows exactly the sessions that were supplied: none missing and none invented, even
   when the clocks change.
2. A series is one entry, with the pattern that needs the fewest added or excluded dates.
3. A moved session replaces the one at its original start, and stays part of its series.
4. A series keeps its identifier whatever else about it changes, and never shares it with another.
5. A title or a name arrives as it was written, and can never add a line of its own to the file.
6. Folding a long line never splits a character or loses a byte, and leaves no line over 75 bytes.
7. The latest file shows me the same sessions whichever earlier ones I imported, even in an app that
   never deletes an event, and replaces one only for a higher revision.
8. An update raises a series' revision exactly when its events change, and never lowers it.
9. After an update, a series in today's list has exactly today's uncancelled sessions left
   uncancelled.
10. Every session that takes place has exactly its series' reminders, once each.
11. A cancelled session never reminds me.
12. A program that imports the package can be released.
13. Writing accepts every list that an update returns.
14. An update changes a missing series only by cancelling, and by the revision and time of change that
    go with that.

## Other rules
These are the ones that neither SPEC.md nor README.md gives.

### Patterns
- Starts may come in any order, and one that's listed twice is one session.
- At one time of day, a tie between rules with as many added and excluded dates goes to the one that
  names fewer days, and then to weekly, monthly and daily in that order.
- A rule ends with COUNT, or with UNTIL if it crosses a skipped time. It may not cross one if a
  supplied session is where an app could shift that time to (03:30 for a skipped 02:30), since the
  exclusion would remove that session. Rule 1 comes before rule 2 there.
- A single session has no rule. If it has an event of its own, or the series has no pattern, it gets
  a rule that gives one day.

### What writing accepts
- Times and lengths are whole seconds, within the years 1 to 9999. A length may be zero. A time that
  the clocks skip is refused.
- A text or a name may have no ASCII control character but line breaks and the tab. An id or a domain
  may have no control character of any kind, and no U+2028 or U+2029.
- A session can be moved only once, but may go to another session's time. Cancelling it twice is
  cancelling it once.
- A reminder is a whole number of seconds from zero to 28 days of 24 hours, even in a cancelled series.
- A series with no sessions is refused, and one bad series fails the whole file. A calendar with no
  series is allowed.
- A refusal names the first fault: in the domain, and then in each series in turn. Within a series,
  the order is a repeated id, the zone, the id, the time of change, the texts, each person, each start,
  each move's time and texts, what's moved, what's cancelled and the reminders.

### The file
- It has no METHOD, so it's for importing or subscribing to, and isn't an invitation.
- Its zones are defined in the order in which its series first use them. Only the name "UTC" is written
  with a Z and needs no definition.
- A series' moves come before its other cancelled sessions, each in the order that they're listed. A
  cancelled session counts for the pattern.
- A CR, CR LF, U+0085, U+2028 or U+2029 in a text or a name is a line break. An empty title, location
  or description is left out.
- An event's alarms come after its other lines. Each has ACTION:DISPLAY, a TRIGGER with a minus sign
  and the reminder in the form of a length, and a DESCRIPTION.

### Updating and saving
- Missing series keep their earlier order. A past session keeps one from being cancelled as a whole,
  even if that session was cancelled. One that's already cancelled as a whole stays as it is.
- An event that's kept for a session that today's list doesn't move is at its original start, and has
  the series' details.
- These aren't a change: the kind of a line break, whether a move repeats a detail of its series or
  leaves it out, and the order and repeats of starts, moves, cancellations and reminders. The order of
  attendees is one.
- An update names the first fault in the earlier list, then in today's, and then in its result. In an
  earlier series that today's list names, it passes over the addresses and skipped times that today's
  can correct, and reads such a time as if the clocks hadn't changed. A result is refused as
  `out_of_range` for a time of update outside the years 1 to 9999, or for a dropped session that
  today's length would carry past 9999.
- Any list can be saved and loaded, even one that writing would refuse. A series with no reminders is
  saved without that field, and one that lacks it loads with none.
