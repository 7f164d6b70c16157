# Notes

## Open questions about the spec
None.

## Rules that must always hold
1. My calendar shows exactly the sessions that were supplied: none missing and none invented, even
   when the clocks change.
2. A series is one entry, with the pattern that needs the fewest added or excluded dates.
3. A moved session replaces the one at its original start, and stays part of its series.
4. A series keeps its identifier whatever else about it changes, and never shares it with another.
5. A title or a name arrives as it was written, and can never add a line of its own to the file.
6. Folding a long line never splits a character or loses a byte, and leaves no line over 75 bytes.
7. The latest file shows me the same sessions whichever earlier ones I imported, even in an app that
   never deletes an event, and replaces one only for a higher revision.
8. An update raises a series' revision exactly when its events change, and never lowers it.
9. After an update, a series in today's list has exactly today's uncancelled sessions left
   uncancelled.
10. Every session that takes place has exactly its series' reminders, once each.
11. A cancelled session never reminds me.
12. A program that imports the package can be released.
13. Writing accepts every list that an update returns.
14. An update changes a missing series only by cancelling, and by the revision and time of change that
    go with that.

## Other rules
- Starts may come in any order, and one that's listed twice is one session.
- A rule needn't begin at the earliest session, so an added date may come before its first date.
- Of two rules with as many exceptions, the one with fewer added dates wins. At one time of day, a
  remaining tie goes to the rule that names fewer days, and then to weekly, monthly and daily in that
  order.
- A start that the clocks skip is refused. One that they show twice means the first.
- A rule may cross a skipped time, which is then excluded. But it may not if a supplied session is
  where an app could shift that time to (03:30 for a skipped 02:30), since the exclusion would remove
  that session. Rule 1 comes before rule 2 there.
- A rule ends with COUNT, or with UNTIL if it crosses a skipped time.
- A single session has no rule. If it has an event of its own, or the series has no pattern, it gets
  a rule that gives one day.
- A session may be moved to another session's time.
- Times and lengths are whole seconds, within the years 1 to 9999. A length may be zero.
- A CR, CR LF, U+0085, U+2028 or U+2029 in a text or a name becomes a line feed. ASCII control
  characters other than line breaks and the tab are refused, and those outside ASCII arrive unchanged.
- An empty title, location or description is left out.
- An id or a domain may have no control character of any kind, and no U+2028 or U+2029.
- A series with no sessions is refused, and one bad series fails the whole file. A calendar with no
  series is allowed.
- The file has no METHOD, so it's for importing or subscribing to, and isn't an invitation.
- A cancelled session stays among the starts, counts for the pattern, and has an event of its own with
  STATUS:CANCELLED, at its new time if it's moved. Cancelling it twice is cancelling it once, and
  cancelling a time that isn't a start is refused.
- A series that's cancelled as a whole has that status on every event. Other events have no status.
- A series' own event comes first, then its moves, and then its other cancelled sessions, each in the
  order that they're listed.
- A reminder is a whole number of seconds from zero to 28 days of 24 hours. Any other is refused, even
  in a cancelled series. One that's listed twice is one reminder.
- Each event that isn't cancelled ends with a VALARM for each reminder, longest first. Its lines are
  ACTION:DISPLAY, a TRIGGER with a minus sign and the reminder in the form of a length, and a
  DESCRIPTION with that event's title, or "Reminder" if that's empty.
- An update matches series by id. It returns today's in order, and then the missing ones in their
  earlier order. A new series is returned as supplied. For any other, today's revision and time of
  change are ignored.
- A session that had an event of its own keeps one for good, at its original start and with the
  series' details unless today's list moves it. If it's no longer among the starts, it's cancelled.
- A missing series stays. Its sessions that begin at or after the update, by their moved times, are
  cancelled. If none began earlier, cancelled or not, it's cancelled as a whole instead. One that's
  already cancelled as a whole stays as it is.
- A series whose events say the same as before is returned as the earlier list has it. The kind of a
  line break doesn't count, nor whether a move repeats a detail of its series or leaves it out. Nor do
  the order and repeats of reminders, or any reminders of a series that's cancelled as a whole. The
  order of attendees does. Any other series gets the earlier revision plus one, and the time of the
  update.
- An update is refused for a series that writing would refuse, in either list, for a revision that
  would pass its limit, and for a new time zone where a session had an event of its own.
- But an earlier series that today's list names may have any address, and a skipped time anywhere but
  at the original start of a session with an event of its own. Anything else that's wrong with it is
  still refused, and is what the refusal names. For the limit of the year 9999, a skipped time is read
  as if the clocks hadn't changed.
- It's also refused, as `out_of_range`, if writing would refuse its result. That takes a time of update
  outside the years 1 to 9999, or a dropped session that today's length would carry past 9999.
- Any list can be saved and loaded, even one that writing would refuse. Loading refuses text that's cut
  short or isn't a saved list.
- A series with no reminders is saved without that field, and one that lacks it loads with none.
