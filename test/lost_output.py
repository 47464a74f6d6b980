#!/usr/bin/env python3
# Runs the built program, $PROGRAM, with a standard output that can't be written.
import os

from harness import roofquote, run_tests, take_email

full_disks = [open("/dev/full", "w")] if os.path.exists("/dev/full") else []


def test_an_email_that_went_is_reported_as_sent_despite_a_closed_pipe_or_a_full_disk():
    reader, closed_pipe = os.pipe()
    os.close(reader)
    for stdout in [closed_pipe] + full_disks:
        run = roofquote("send", stdout=stdout)
        assert take_email()
        assert run.returncode == 0 and "Sent a quote for $7,559.37" in run.stderr, run


def test_a_preview_that_cant_be_shown_fails():
    for stdout in full_disks:
        run = roofquote("preview", stdout=stdout)
        assert run.returncode == 101, run


run_tests()
