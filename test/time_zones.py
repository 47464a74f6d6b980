#!/usr/bin/env python3
# Checks how the built program, $PROGRAM, states an expiry with this machine's own zone files.
import datetime
import zoneinfo

from harness import roofquote, run_tests, stand_ins, start_supplier, take_email


class ChosenExpiry(stand_ins.Supplier):
    expiry = None

    def reply(self, status, value):
        super().reply(status, {**value, "expires_at": self.expiry.isoformat()})


supplier_url = start_supplier(ChosenExpiry)


def check_stated(time_zone, expiry, stated):
    ChosenExpiry.expiry = expiry
    run = roofquote("send", SUPPLIER_URL=supplier_url, TZ=time_zone)
    assert run.returncode == 0 and f"expires on {stated}." in run.stdout, (stated, run)
    text = take_email().get_content()
    assert f"expire on {stated}." in text, (stated, text)


def times_around_changes(zone):
    """Gives the last second of each half hour around a coming year's changes of the clocks."""
    hour = datetime.timedelta(hours=1)
    start = datetime.datetime(datetime.date.today().year + 2, 1, 1, tzinfo=datetime.timezone.utc)
    for at in (start + hour * n for n in range(365 * 24)):
        if at.astimezone(zone).utcoffset() != (at - hour).astimezone(zone).utcoffset():
            yield from (at + hour * n / 2 - datetime.timedelta(seconds=1) for n in range(-2, 3))


def test_an_expiry_near_a_change_of_the_clocks_is_stated_as_python_reads_it():
    for name in ["America/Chicago", "America/Santiago", "Europe/Dublin", "Australia/Lord_Howe"]:
        zone = zoneinfo.ZoneInfo(name)
        for expiry in times_around_changes(zone):
            check_stated(name, expiry, f"{expiry.astimezone(zone):%A, %B %-d, %Y at %-I:%M %p %Z}")
    assert ChosenExpiry.expiry is not None


def test_a_machines_zone_keeps_a_name_that_isnt_trusted_if_tz_spells_it_out():
    expiry = datetime.datetime.fromisoformat("2038-07-05T23:00:00+00:00")
    check_stated("Europe/Paris", expiry, "Tuesday, July 6, 2038 at 1:00 AM CEST")
    check_stated(":Europe/Paris", expiry, "Tuesday, July 6, 2038 at 1:00 AM CEST")
    check_stated("CET-1CEST,M3.5.0,M10.5.0/3", expiry, "Monday, July 5, 2038 at 11:00 PM UTC")


def test_midnight_is_stated_as_the_minute_before():
    expiry = datetime.datetime.fromisoformat("2038-01-12T00:00:00-06:00")
    check_stated("America/Chicago", expiry, "Monday, January 11, 2038 at 11:59 PM CST")


run_tests()
