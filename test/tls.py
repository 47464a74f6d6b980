#!/usr/bin/env python3
# Sends quotes with the built program, $PROGRAM, through a relay that has real TLS and a login.
import base64
import os
import pathlib
import shutil
import ssl
import subprocess
import sys

example = pathlib.Path(__file__).resolve().parent.parent / "example"
sys.dont_write_bytecode = True
sys.path.insert(0, str(example))
import stand_ins

if not shutil.which("openssl"):
    pathlib.Path(os.environ["SKIP_FILE"]).write_text("openssl is needed to make a certificate")
    sys.exit(0)

subprocess.run(
    "openssl req -x509 -newkey rsa:2048 -nodes -days 2 -keyout key.pem -out cert.pem -subj /CN=relay"
    " -addext subjectAltName=DNS:localhost -addext basicConstraints=critical,CA:FALSE".split(),
    check=True,
    capture_output=True,
)
context = ssl.SSLContext(ssl.PROTOCOL_TLS_SERVER)
context.load_cert_chain("cert.pem", "key.pem")

in_the_clear = set()  # the commands that came before TLS
logins = []


class SecureRelay(stand_ins.Relay):
    def handle(self):
        self.wfile.write(b"220 stand-in\r\n")
        for command in self.rfile:
            in_the_clear.add(command.split()[0])
            if command.startswith(b"STARTTLS"):
                self.wfile.write(b"220 go on\r\n")
                return self.handle_securely()
            self.wfile.write(b"250-stand-in\r\n250-AUTH PLAIN\r\n250 STARTTLS\r\n")

    def handle_securely(self):
        try:
            secured = context.wrap_socket(self.connection, server_side=True)
            self.rfile = secured.makefile("rb")
            for command in self.rfile:
                secured.sendall(self.answer(command, secured))
        except OSError:
            pass  # The program refused the certificate, or hung up.

    def answer(self, command, secured):
        if command.startswith(b"EHLO"):
            return b"250-stand-in\r\n250 AUTH PLAIN\r\n"
        if command.startswith(b"AUTH PLAIN"):
            logins.append(base64.b64decode(command.split()[2]))
            return b"235 ok\r\n" if logins[-1] == b"\0ann\0placeholder" else b"535 5.7.8 no\r\n"
        if command.startswith(b"DATA"):
            secured.sendall(b"354 go on\r\n")
            self.read_message()
        return b"250 ok\r\n"


supplier_port = stand_ins.start(stand_ins.Supplier)
relay_port = stand_ins.start(SecureRelay)


def send(host="localhost", password="placeholder", is_trusted=True):
    settings = {
        "SUPPLIER_URL": f"http://127.0.0.1:{supplier_port}",
        "SUPPLIER_TOKEN": "placeholder-token",
        "SMTP": f"{host}:{relay_port}",
        "SMTP_LOGIN": f"ann:{password}@{host}",
        **({"SSL_CERT_FILE": os.path.abspath("cert.pem")} if is_trusted else {}),
    }
    command = [os.environ["PROGRAM"], "send", example / "job.json", "--company", example / "company.json"]
    return subprocess.run(command, env=settings, capture_output=True, text=True)


# A relay whose certificate isn't trusted, or is for another name, gets neither login nor email.
for run in [send(is_trusted=False), send(host="127.0.0.1")]:
    assert run.returncode == 3 and "certificate" in run.stderr, run
    assert not logins and stand_ins.inbox.empty()

run = send(password="mistaken")
assert run.returncode == 3 and len(logins) == 1 and stand_ins.inbox.empty(), run
assert "mistaken" not in run.stderr, run

run = send()
assert run.returncode == 0 and len(logins) == 2, run
assert "Total: $7,559.37" in stand_ins.inbox.get_nowait().get_content()
assert in_the_clear == {b"EHLO", b"STARTTLS"}, in_the_clear
