// How a time is stated, so that a homeowner or a roofer can't take it for a later one.
import time
import zone { Zone }

// The roofer's time zone, which is either one of this machine's or a rule that TZ spells out.
pub data LocalZone { zone: Zone, is_spelled_out: Bool }

// The hours from UTC that each of the United States' abbreviations stands for.
table american_hours(name: Str) -> Int? {
  "ADT"           => -3
  "AST" or "EDT"  => -4
  "EST" or "CDT"  => -5
  "CST" or "MDT"  => -6
  "MST" or "PDT"  => -7
  "PST" or "AKDT" => -8
  "AKST" or "HDT" => -9
  "HST"           => -10
  else            => none
}

// Says whether a homeowner in the United States would take the offset's name for that offset.
fn is_name_trusted(offset: zone.Offset, is_spelled_out: Bool) -> Bool {
  name = offset.name.upper_ascii()
  if american_hours(name) is some(hours) { return offset.seconds == 3600 * hours }

  // TZ can give any name to any offset, and its sign misleads: Eastern-5 is ahead of UTC.
  if is_spelled_out { return false }

  if name is "UTC" | "UCT" | "GMT" { return offset.seconds == 0 }
  if name.bytes.any(byte => byte.is_digit()) {
    return zone.parse("%z", offset.name)?.offset == offset.seconds
  }

  true
}

// When the clocks go back, only the name tells an hour from its repeat.
fn comes_twice_under_one_name(moment: Moment, local: Zone) -> Bool {
  local.to_moment(local.to_local(moment)) is :ambiguous(first, second)
    and local.offset_at(first).name == local.offset_at(second).name
}

// The local offset, or UTC if the local time could be taken for another moment.
fn stated_offset(moment: Moment, local: LocalZone) -> zone.Offset {
  offset = local.zone.offset_at(moment)
  is_clear = is_name_trusted(offset, local.is_spelled_out)
    and not comes_twice_under_one_name(moment, local.zone)
  if is_clear { offset } else { zone.Offset { seconds: 0, name: "UTC" } }
}

fn is_stated_as_midnight(moment: Moment, local: LocalZone) -> Bool {
  // `format` falls back to UTC if the local date is outside the years 0 to 9999.
  shifted = moment + 1s * stated_offset(moment, local).seconds
  has_local_date = time.min_millis <= shifted.ms() <= time.max_millis
  clock = time.time_of_day(if has_local_date { shifted } else { moment })
  clock.hour == 0 and clock.minute == 0
}

// The seconds are dropped, so the time that's stated is never later than the real one.
pub fn time_text(moment: Moment, local: LocalZone) -> Text {
  // "Tuesday at 12:00 AM" reads as Tuesday night, so midnight is stated as the minute before.
  stated = if is_stated_as_midnight(moment, local) { moment - 1m } else { moment }
  stated_offset(stated, local).format("%A, %B %-d, %Y at %-I:%M %p %Z", stated)
}
