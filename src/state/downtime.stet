// What the stored windows of downtime mean, for the claims about fines. Staff may add or remove any
// window, so there are no rules about them.
part of state

// Whether one of this kiosk's own windows of downtime has the moment.
pub spec fn State.was_down(self, kiosk: Text, moment: Moment) -> Bool {
  any key: (Text, Text) {
    key.0 == kiosk and @downtime.row(key) is some(window) and window.from <= moment < window.until
  }
}

pub spec fn State.was_down_throughout(self, kiosk: Text, span: Span) -> Bool {
  every moment: Moment {
    if span.from <= moment < span.until { @was_down(kiosk, moment) }
  }
}

// How many of a loan's overdue days are waived, if this kiosk scanned its return.
pub spec fn State.waived_days(self, kiosk: Text, days: [Span]) -> Int {
  last = days.last() else return 0
  days[..days.size - 1].count(day => @was_down_throughout(kiosk, day))
    + Int(@was_down(kiosk, last.from))
}
