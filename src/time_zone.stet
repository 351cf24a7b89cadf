// The library's time zone. Past fines go by it too, so the data remembers it.
import settings
import time
import tzdata
import zone { Zone }
import server/rules
import ./state { database }

pub fn from_settings() -> Zone? {
  settings.parsed("TIME_ZONE", tzdata.load, "a time zone, such as America/Chicago")
}

// Returns the zone to run in, once that has been saved.
pub fn settle(take named: Zone?) -> Zone {
  remembered = database.state().time_zone
  local = (named else tzdata.load(remembered else "UTC"))
    else fail settings.invalid("TIME_ZONE", "it isn't set, and this build lacks the last zone")
  name = local.name() else panic("tzdata names its zones")
  if remembered == name { return local }

  // This comes first, so that a crash can't leave a change that wasn't logged.
  match remembered {
    some(last) => Log.line("changing the time zone from {last} to {name}, for past fines too")
    none => Log.line("no time zone is remembered yet, so it will be {name}")
  }

  database.change(rules.no_caller(), (state, tx) => {
    tx.allow_when_full()
    state.time_zone = name
  })

  local
}

// Returns none for the last date that there is.
pub fn end_of(date: time.Date, local: Zone) -> Moment? {
  date.plus_days(1).map(next => local.start_of_day(next))
}
