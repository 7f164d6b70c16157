# Notes

## Open questions about the spec
- **May an added date come before the rule's first date?** Here it may, since that needs the fewest
  exceptions, as with a taster session before a weekly course. RFC 5545 gathers every RDATE, but it
  also calls DTSTART the first instance, so a strict reader might drop such a date.
- **Which patterns count as daily, weekly and monthly?** The spec doesn't list them. Here they are
  the ones that come round at least once a year, at one time of day.
- **Do the occurrences list a moved session's old start or its new one?** Here the old one, since
  that's what the move refers to.

## Rules that must always hold
1. My calendar shows exactly the sessions that were supplied: none missing and none invented, even
   when the clocks change.
2. A series is one entry, with the pattern that needs the fewest added or excluded dates.
3. A moved session replaces the one at its original start, and stays part of its series.
4. A series keeps its identifier whatever else about it changes, and never shares it with another.
5. A title or a name arrives as it was written, and can never add a line of its own to the file.
6. Folding a long line never splits a character or loses a byte, and leaves no line over 75 bytes.
