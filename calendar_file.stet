// Writes iCalendar files from plain lists of occurrences.

pub module
