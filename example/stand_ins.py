"""A pretend supplier and mail relay on this machine, for trying roofquote. No mail is delivered."""
import datetime
import email
import email.policy
import http.server
import json
import queue
import socketserver
import threading

PRICES = {"ARCH-SLATE": 38.45, "SYN-10": 112.99, "RC-25": 62.00, "DE-10": 8.75, "BOOT-3": 14.50}
inbox = queue.Queue()


class Supplier(http.server.BaseHTTPRequestHandler):
    def do_POST(self):
        order = json.loads(self.rfile.read(int(self.headers["Content-Length"])))
        if any(item["sku"] not in PRICES for item in order["items"]):
            return self.reply(422, {"reason": "we don't stock that"})

        expiry = datetime.datetime.now(datetime.timezone.utc) + datetime.timedelta(order["days"])
        items = [{**item, "unit_price": PRICES[item["sku"]]} for item in order["items"]]
        self.reply(201, {"id": "H-1042", "expires_at": expiry.isoformat(), "items": items})

    def reply(self, status, value):
        body = json.dumps(value).encode()
        self.send_response(status)
        self.send_header("Content-Length", str(len(body)))
        self.end_headers()
        self.wfile.write(body)

    def log_message(self, *_):
        pass


class Relay(socketserver.StreamRequestHandler):
    def handle(self):
        self.wfile.write(b"220 stand-in\r\n")
        for command in self.rfile:
            if command.startswith(b"QUIT"):
                return
            if command.startswith(b"DATA"):
                self.wfile.write(b"354 go on\r\n")
                self.read_message()
            self.wfile.write(b"250 ok\r\n")

    def read_message(self):
        message = bytearray()
        for line in self.rfile:
            if line == b".\r\n":
                return inbox.put(email.message_from_bytes(message, policy=email.policy.default))
            message += line.removeprefix(b".")


class Server(socketserver.ThreadingTCPServer):
    allow_reuse_address = True
    daemon_threads = True


def start(handler, port=0):
    """Serves in the background, and returns the port."""
    server = Server(("127.0.0.1", port), handler)
    threading.Thread(target=server.serve_forever, daemon=True).start()
    return server.server_address[1]


if __name__ == "__main__":
    start(Supplier, 8480)
    start(Relay, 8425)
    try:
        mail = inbox.get(timeout=600)
        print(f"To: {mail['to']}\nSubject: {mail['subject']}\n\n{mail.get_content()}", flush=True)
        threading.Event().wait(1)  # This lets the relay finish its reply.
    except queue.Empty:
        print("No email came in ten minutes.")
