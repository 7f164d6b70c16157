# Notes

## Open questions about the spec
- **May an added date come before the rule's first date?** Here it may, since that needs the fewest
  exceptions, as with a taster session, or a two-week break after a weekly course's first session.
  RFC 5545 gathers every RDATE, but it also calls DTSTART the first instance, so a strict reader might
  drop such a date. python-dateutil keeps it. The alternative is to begin every rule at the earliest
  session, and then a taster at another time of day would make the whole course added dates.
- **Does a session ever start in the hour that repeats when the clocks go back?** Here a local time
  means its first showing, as in RFC 5545, so only a series in UTC can name the second. The
  alternative is to take starts as instants, and write such a session as an added date in UTC.
- **Which patterns count as daily, weekly and monthly?** The spec doesn't list them. README.md has
  the list, and "fewest" means fewest among those. A monthly rule names at most two days, or a weekly
  class with a holiday would be shown as "the first, second and fourth Tuesday".
- **Do the occurrences list a moved session's old start or its new one?** Here the old one, since
  that's what the move refers to.
- **Should U+0085, U+2028 and U+2029 in a text arrive unchanged?** Here each becomes a line feed.
  RFC 5545 allows them as they are, but some readers end a line there, which would break rule 5.

## Rules that must always hold
1. My calendar shows exactly the sessions that were supplied: none missing and none invented, even
   when the clocks change.
2. A series is one entry, with the pattern that needs the fewest added or excluded dates.
3. A moved session replaces the one at its original start, and stays part of its series.
4. A series keeps its identifier whatever else about it changes, and never shares it with another.
5. A title or a name arrives as it was written, and can never add a line of its own to the file.
6. Folding a long line never splits a character or loses a byte, and leaves no line over 75 bytes.

## Other rules
- Starts may come in any order, and one that's listed twice is one session.
- Of two rules with as many exceptions, the one with fewer added dates wins. At one time of day, a
  remaining tie goes to the rule that names fewer days, and then to weekly, monthly and daily in that
  order.
- A start that the clocks skip is refused. One that they show twice means the first.
- A rule may cross a skipped time, which is then excluded. But it may not if a supplied session is
  where an app could shift that time to (03:30 for a skipped 02:30), since the exclusion would remove
  that session. Rule 1 comes before rule 2 there.
- A rule ends with COUNT, or with UNTIL if it crosses a skipped time.
- A single session has no rule. If it's moved, or the series has no pattern, it gets a rule that gives
  one day.
- A session may be moved to another session's time.
- Times and lengths are whole seconds, within the years 1 to 9999. A length may be zero.
- A CR, CR LF, U+0085, U+2028 or U+2029 in a text or a name becomes a line feed. ASCII control
  characters other than line breaks and the tab are refused, and those outside ASCII arrive unchanged.
- An empty title, location or description is left out.
- An id, a domain or an e-mail address may have no control character of any kind. An id or a domain
  may have no U+2028 or U+2029 either.
- A series with no sessions is refused, and one bad series fails the whole file. A calendar with no
  series is allowed.
- The file has no METHOD, so it's for importing or subscribing to, and isn't an invitation.
