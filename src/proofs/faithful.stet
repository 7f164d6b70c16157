// Why no cancelled event of a faithful file has an alarm.
part of faithful

pub proof fn cancelled_events_are_silent(found: [Component], domain: Str, all_series: [Series]) {
  require are_events_of(found, domain, all_series)
  claim every event in found { event.status == [] or event.alarms == [] }

  if all_series.last() is some(series) {
    at = found.size - 1 - overridden(series).size
    cancelled_events_are_silent(found[..at], domain, all_series[..all_series.size - 1])
  }
}
