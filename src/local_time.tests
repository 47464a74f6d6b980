// Each is a value that TZ could have.
table Place          | rule: Str {
  chicago            | "CST6CDT,M3.2.0,M11.1.0"
  dublin             | "IST-1GMT0,M10.5.0,M3.5.0/1"
  half_hour_change   | "<+1030>-10:30<+11>-11,M10.1.0,M4.1.0"
  midnight_change    | "<-04>4<-03>,M9.1.6/24,M4.1.6/24"
  change_to_midnight | "<-02>2<-01>,M3.5.0/-1,M10.5.0/0"  // 11:00 PM becomes 12:00 AM.
  havana             | "CST5CDT,M3.2.0/0,M11.1.0/1"  // It has Chicago's names, for other offsets.
  one_name           | "AET-10AET,M10.1.0,M4.1.0/3"
  old_sydney         | "EST-10EST,M10.1.0,M4.1.0/3"  // Its rule was written like this until 2014.
  ahead_named_utc    | "UTC-5"  // This is five hours ahead of UTC, though it looks to be behind.
  behind_named_gmt   | "GMT+6"
  date_line          | "<+14>-14"
}

fn Place.zone(self) -> Zone { zone.parse_posix(@rule) else panic("that's a zone") }

fn moment(text: Str) -> Moment { time.parse(text) else panic("that's a time") }

// A homeowner knows the names of these zones, whatever TZ says about them.
const known_rules: List<Text> = [
  "UTC0", "UCT0", "GMT0", "AST4ADT", "EST5EDT", "CST6CDT", "MST7MDT", "PST8PDT", "AKST9AKDT",
  "HST10HDT",
]

fn known_offsets() -> List<zone.Offset> {
  known_rules.flat_map(rule => {
    known = zone.parse_posix(rule) else panic("that's a zone")
    ["01", "07"].map(month => known.offset_at(moment("2027-{month}-01T00:00:00Z")))
  })
}

// Every moment that a homeowner in that zone could take the text to mean.
fn readings(text: Str, local: Zone) -> List<Moment> {
  (clock, some(name)) = text.cut_last(' ') else panic("it ends with a zone's name")
  as_utc = zone.parse("%A, %B %-d, %Y at %-I:%M %p %Z", "{clock} UTC")?.moment()
    else panic("it begins with a date and a time")
  if known_offsets().first_where(known => known.name == name.upper_ascii()) is some(known) {
    return [as_utc - 1s * known.seconds]
  }

  // A name such as -05 or UTC-05 spells out its offset.
  if zone.parse("%z", name.trim_prefix("UTC"))?.offset is some(seconds) {
    return [as_utc - 1s * seconds]
  }

  var found = List<Moment>()
  for half_hours in -24..=28 {
    candidate = as_utc - 30m * half_hours
    offset = local.offset_at(candidate)
    if offset.name == name and offset.seconds == 1800 * half_hours { found.push(candidate) }
  }

  found
}

// The text has one meaning, which is the expiry without its seconds, or the minute before if that's
// midnight on the clock that it's stated by. So it's never later than the expiry.
fn check_stated(expiry: Moment, local: Zone) {
  minute = Moment.from_ms(60_000 * expiry.ms().floor_div(60_000))
  for is_spelled_out in [false, true] {
    text = time_text(expiry, LocalZone { zone: local, is_spelled_out })
    expect not text.contains("12:00 AM")

    clock = if text.ends_with(" UTC") { Zone.new_utc() } else { local }
    is_midnight = clock.format("%H:%M", expiry) == "00:00"
    expect readings(text, local) == [if is_midnight { minute - 1m } else { minute }]
  }
}

type ExpiryMs = Int where 0 <= it < 253_402_300_800_000  // from 1970 to the end of 9999

test "the stated expiry is never later than the real one" (place: Place, ms: ExpiryMs) {
  check_stated(Moment.from_ms(ms), place.zone())
}

fn always_at(take offset: zone.Offset) -> Zone { Zone.from_changes(offset, []) }

test "the stated expiry is never late, whatever offset TZ gives to a name that's well known" {
  var names = known_offsets().map(known => known.name)
  names.extend(["est", "-05", "+05", "+0530", "-0330", "UTC-05"])
  for name in names {
    for half_hours in -24..=28 {
      local = always_at(zone.Offset { seconds: 1800 * half_hours, name })
      check_stated(moment("2027-03-05T23:00:59Z"), local)
    }
  }
}

test "the stated expiry is never late in the hours around a change of the clocks" {
  local = each(Place.all).zone()
  var change = moment("2027-01-01T00:00:00Z")
  for _ in 0..4 {
    change = local.next_change(change) else change + 2400h
    for step in -12..=12 {
      check_stated(change + 10m * step, local)
      check_stated(change + 10m * step - 1ms, local)
    }
  }
}

type SecondsFromMidnight = Int where -120 <= it <= 120

test "the stated expiry is never late, nor 12:00 AM, around any midnight, local or in UTC" (
  place: Place,
  ms: ExpiryMs,
  seconds: SecondsFromMidnight,
) {
  for clock in [place.zone(), Zone.new_utc()] {
    midnight = clock.start_of_day(time.date(Moment.from_ms(ms)))
    check_stated(midnight + 1s * seconds, place.zone())
  }
}

test "the stated expiry is never late on the last day that a date can be written for" {
  check_stated(moment("9999-12-31T00:00:30Z") + 1h * each(0..24), each(Place.all).zone())
}

// How a time is stated if that zone is one of the machine's.
fn stated_in(time: Str, local: Zone) -> Text {
  time_text(moment(time), LocalZone { zone: local, is_spelled_out: false })
}

test "the hour that comes twice is told apart by the zone's name" {
  chicago = Place.chicago.zone()
  expect stated_in("2027-11-07T06:30:00Z", chicago) == "Sunday, November 7, 2027 at 1:30 AM CDT"
  expect stated_in("2027-11-07T07:30:00Z", chicago) == "Sunday, November 7, 2027 at 1:30 AM CST"
}

test "a zone that's rightly named is stated by its own clocks" {
  numbered = [
    zone.Offset { seconds: -3 * 3600, name: "-03" },
    zone.Offset { seconds: 5 * 3600 + 45 * 60, name: "+0545" },
  ]
  for offset in known_offsets() + copy numbered[..] {
    expect stated_in("2027-03-05T23:00:00Z", always_at(offset)).ends_with(" {offset.name}")
  }
}

test "a local time that would mislead is stated in UTC" {
  expect stated_in("2027-11-07T06:30:00Z", Place.ahead_named_utc.zone())
    == "Sunday, November 7, 2027 at 6:30 AM UTC"

  // At 16:00 UTC, 3:00 AM AET becomes 2:00 AM AET.
  sydney = Place.one_name.zone()
  expect stated_in("2027-04-03T14:59:00Z", sydney) == "Sunday, April 4, 2027 at 1:59 AM AET"
  expect stated_in("2027-04-03T15:30:00Z", sydney) == "Saturday, April 3, 2027 at 3:30 PM UTC"
}

test "a time whose local date would be before the year 0 is stated in UTC, to its own minute" {
  expect stated_in("0000-01-01T00:01:00Z", Place.chicago.zone())
    == "Saturday, January 1, 0000 at 12:01 AM UTC"
}

test "a time that isn't Eastern isn't called EST" {
  // This looks like New York's rule, but it's five hours ahead of UTC. There, it's 6:00 PM EST.
  local = zone.parse_posix("EST-5") else panic("that's a zone")
  expect stated_in("2027-03-05T23:00:00Z", local) == "Friday, March 5, 2027 at 11:00 PM UTC"
}
