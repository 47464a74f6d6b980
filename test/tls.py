#!/usr/bin/env python3
# Sends quotes with the built program, $PROGRAM, through a relay that has real TLS and a login, and
# with a supplier that has HTTPS.
import base64
import os
import pathlib
import shutil
import socket
import ssl
import subprocess
import sys

from harness import roofquote, run_tests, stand_ins, take_email

if not shutil.which("openssl"):
    pathlib.Path(os.environ["SKIP_FILE"]).write_text("openssl is needed to make a certificate")
    sys.exit(0)

subprocess.run(
    "openssl req -x509 -newkey rsa:2048 -nodes -days 2 -keyout key.pem -out cert.pem -subj /CN=relay"
    " -addext subjectAltName=DNS:localhost -addext basicConstraints=critical,CA:FALSE".split(),
    check=True,
    capture_output=True,
)
context = ssl.SSLContext(ssl.PROTOCOL_TLS_SERVER)
context.load_cert_chain("cert.pem", "key.pem")

in_the_clear = set()  # the commands that came before TLS, in any run
logins = []  # the ones that the relay got in the latest run
tokens = []  # the ones that came over HTTPS in the latest run


class SecureRelay(stand_ins.Relay):
    has_login = False

    def handle(self):
        self.wfile.write(b"220 stand-in\r\n")
        for command in self.rfile:
            in_the_clear.add(command.split()[0])
            if command.startswith(b"STARTTLS"):
                self.wfile.write(b"220 go on\r\n")
                return self.handle_securely()
            self.wfile.write(b"250-stand-in\r\n250-AUTH PLAIN\r\n250 STARTTLS\r\n")

    def handle_securely(self):
        try:
            secured = context.wrap_socket(self.connection, server_side=True)
            self.rfile = secured.makefile("rb")
            for command in self.rfile:
                secured.sendall(self.answer(command, secured))
        except OSError:
            pass  # The program refused the certificate, or hung up.

    def answer(self, command, secured):
        if command.startswith(b"EHLO"):
            return b"250-stand-in\r\n250 AUTH PLAIN\r\n"
        if command.startswith(b"AUTH PLAIN"):
            self.has_login = True
            logins.append(base64.b64decode(command.split()[2]))
            return b"235 ok\r\n" if logins[-1] == b"\0ann\0placeholder" else b"535 5.7.8 no\r\n"
        if command.startswith(b"MAIL") and not self.has_login:
            return b"530 5.7.0 Authentication required\r\n"
        if command.startswith(b"DATA"):
            secured.sendall(b"354 go on\r\n")
            self.read_message()
        return b"250 ok\r\n"


class SecureSupplier(stand_ins.Supplier):
    def __init__(self, connection, *rest):
        try:
            super().__init__(context.wrap_socket(connection, server_side=True), *rest)
        except OSError:
            pass  # The program refused the certificate, or hung up.

    def do_POST(self):
        tokens.append(self.headers["Authorization"])
        super().do_POST()


class AbruptSupplier(SecureSupplier):
    """Gives no length for its reply, and hangs up without TLS's closing message."""

    def reply(self, status, value):
        self.wfile.write(b'HTTP/1.1 201 Created\r\n\r\n{"id": ')
        self.connection.shutdown(socket.SHUT_WR)


secure_supplier_port = stand_ins.start(SecureSupplier)
relay_port = stand_ins.start(SecureRelay)


def send(host="localhost", password="placeholder", is_trusted=True, **changes):
    logins.clear()
    tokens.clear()
    return roofquote(
        "send",
        SMTP=f"{host}:{relay_port}",
        SMTP_TLS=None,
        SMTP_LOGIN=f"ann:{password}@{host}" if password else None,
        SSL_CERT_FILE=os.path.abspath("cert.pem") if is_trusted else None,
        **changes,
    )


def test_a_relay_whose_certificate_is_untrusted_or_misnamed_gets_no_login_or_email():
    for host, is_trusted in [("localhost", False), ("127.0.0.1", True)]:
        run = send(host, is_trusted=is_trusted)
        assert run.returncode == 3 and "certificate" in run.stderr and not logins, run


def test_a_wrong_password_is_tried_once_and_isnt_shown():
    run = send(password="mistaken")
    assert run.returncode == 3 and len(logins) == 1 and "mistaken" not in run.stderr, run


def test_a_relay_that_wants_a_login_is_explained_by_smtp_login():
    run = send(password=None)
    assert run.returncode == 3 and "530" in run.stderr and "SMTP_LOGIN" in run.stderr, run
    assert "Relay." not in run.stderr and not logins, run


def test_the_login_and_the_email_only_go_after_starttls():
    run = send()
    assert run.returncode == 0 and len(logins) == 1, run
    assert "Total: $7,559.37" in take_email().get_content()
    assert in_the_clear == {b"EHLO", b"STARTTLS"}, in_the_clear


def test_a_supplier_whose_certificate_is_untrusted_or_misnamed_gets_no_token_and_isnt_quoted():
    for host, is_trusted in [("localhost", False), ("127.0.0.1", True)]:
        run = send(is_trusted=is_trusted, SUPPLIER_URL=f"https://{host}:{secure_supplier_port}")
        assert run.returncode == 3 and "certificate" in run.stderr and not tokens, run


def test_a_hold_is_placed_over_https():
    run = send(SUPPLIER_URL=f"https://localhost:{secure_supplier_port}")
    assert run.returncode == 0 and tokens == ["Bearer placeholder-token"], run
    assert "Total: $7,559.37" in take_email().get_content()


def test_a_reply_that_may_have_broken_off_is_given_with_its_status_and_no_advice_on_code():
    run = send(SUPPLIER_URL=f"https://localhost:{stand_ins.start(AbruptSupplier)}")
    assert run.returncode == 3 and "201" in run.stderr and "Request." not in run.stderr, run


run_tests()
