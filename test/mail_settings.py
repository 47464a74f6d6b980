#!/usr/bin/env python3
# Tries the mail settings with the built program, $PROGRAM, and a relay that has no TLS.
from harness import roofquote, run_tests


def test_tls_is_required_unless_it_is_turned_off():
    for tls in [None, "", "on"]:
        run = roofquote("send", SMTP_TLS=tls)
        assert run.returncode == 3 and "STARTTLS" in run.stderr, run


def test_tls_cant_be_turned_off_for_another_machine_or_with_a_login():
    for changes in [{"SMTP": "relay.example:25"}, {"SMTP_LOGIN": "ann:placeholder@127.0.0.1"}]:
        run = roofquote("send", **changes)
        assert run.returncode == 2 and "without TLS" in run.stderr, run


# The runtime reads SMTP too, for the program's limits, and mustn't stop a preview over it.
def test_a_preview_ignores_the_mail_settings():
    for smtp in [None, "", "log", "no relay", "a:b:c", "relay.example:99999", "ann:pw@relay.example:25"]:
        run = roofquote("preview", SMTP=smtp, SMTP_TLS="maybe", SMTP_LOGIN="ann")
        assert run.returncode == 0 and run.stderr == "", run


run_tests()
