// How a time is stated, so that a homeowner or a roofer can't take it for a later one.
import zone { Zone }

// The roofer's time zone, which is either one of this machine's or a rule that TZ spells out.
pub data LocalZone { zone: Zone, is_spelled_out: Bool }

// The hours from UTC that a zone's name means to a homeowner in the United States.
table usual_hours(name: Str) -> Int? {
  "UTC" or "UCT" or "GMT" => 0
  "ADT"                   => -3
  "AST" or "EDT"          => -4
  "EST" or "CDT"          => -5
  "CST" or "MDT"          => -6
  "MST" or "PDT"          => -7
  "PST" or "AKDT"         => -8
  "AKST" or "HDT"         => -9
  "HST"                   => -10
  else                    => none
}

// TZ can give any name to any offset, and its sign is easy to get wrong: EST-5 is ahead of UTC.
fn is_misnamed(offset: zone.Offset) -> Bool {
  if offset.name.bytes.any(byte => byte.is_digit()) {
    return zone.parse("%z", offset.name)?.offset != offset.seconds
  }

  usual_hours(offset.name.upper_ascii()) is some(hours) and offset.seconds != 3600 * hours
}

// Says whether it's one of the United States' abbreviations, at its usual offset. GMT isn't one.
fn is_american(offset: zone.Offset) -> Bool {
  offset.seconds != 0
    and usual_hours(offset.name.upper_ascii()) is some(hours)
    and offset.seconds == 3600 * hours
}

// Says whether the local time, with its zone's name, could be taken for another moment.
fn would_mislead(moment: Moment, local: LocalZone) -> Bool {
  offset = local.zone.offset_at(moment)
  if is_misnamed(offset) or (local.is_spelled_out and not is_american(offset)) { return true }

  // When the clocks go back, only the name tells an hour from its repeat.
  local.zone.to_moment(local.zone.to_local(moment)) is :ambiguous(first, second)
    and local.zone.offset_at(first).name == local.zone.offset_at(second).name
}

// The seconds are dropped, so the time that's stated is never later than the real one.
fn minute_text(moment: Moment, local: LocalZone) -> Text {
  pattern = "%A, %B %-d, %Y at %-I:%M %p %Z"
  if would_mislead(moment, local) {
    zone.format(pattern, moment)
  } else {
    local.zone.format(pattern, moment)
  }
}

// "Tuesday at 12:00 AM" reads as Tuesday night, so midnight is stated as the minute before.
pub fn time_text(moment: Moment, local: LocalZone) -> Text {
  text = minute_text(moment, local)
  if text.contains(" at 12:00 AM ") { minute_text(moment - 1m, local) } else { text }
}
