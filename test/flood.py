#!/usr/bin/env python3
# One account notes a tip 100,000 times on the built server. Dealing the game was the first of her
# 16,000 changes, so just 15,999 are accepted. She can then still read, and her partner can play.
import http.client, json, os, re, subprocess, time, uuid

port = int(os.environ["PORT"])


def log_match(pattern):
    for _ in range(600):
        with open("server.log") as log:
            if found := re.search(pattern, log.read()):
                return found
        time.sleep(0.1)
    raise SystemExit(f"the server never logged {pattern}")


class Builder:
    def __init__(self, name):
        self.connection = http.client.HTTPConnection("127.0.0.1", port, timeout=60)
        self.cookie = ""
        details = {"name": name, "email": f"{name}@example.com", "password": "a-password"}
        self.post("account/join", **details)
        code = log_match(rf'to "{name}@example.com".*\n(?:.*\n)*?.*mail: +(\S+)\n')[1]
        self.send("account/join", code=code, **details)

    def post(self, export, **arguments):
        headers = {
            "content-type": "application/json",
            "cookie": self.cookie,
            "idempotency-key": str(uuid.uuid4()),
        }
        self.connection.request("POST", f"/_calls/{export}", json.dumps(arguments), headers)
        reply = self.connection.getresponse()
        self.cookie = reply.getheader("set-cookie", self.cookie).split(";")[0]
        return reply.status, reply.read()

    def send(self, export, **arguments):
        status, body = self.post(export, **arguments)
        assert status == 200, (export, status, body)
        return json.loads(body)


def flood():
    ann, bo = Builder("ann"), Builder("bo")
    game = ann.send("lobby/host", spans=5)
    bo.send("lobby/join", code=ann.send("playing/board", id=game)["invitation_code"])
    statuses = [
        ann.post("notebook/write_tip", id=game, round=1, heard=35)[0] for _ in range(100_000)
    ]
    accepted = statuses.count(200)
    assert accepted == 15_999, f"{accepted} were accepted"
    assert statuses == [200] * accepted + [429] * (100_000 - accepted)

    bo.connection.close()  # It may have been idle for too long, and opens again by itself.
    bo.send("playing/place", id=game, round=1, rise=0)
    assert ann.send("playing/board", id=game)["sight"]["has_partner_placed"]


settings = {"DATA": "data", "SMTP": "log", "MAIL_FROM": "app@example.com"}
with open("server.log", "w") as log:
    server = subprocess.Popen(
        [os.environ["PROGRAM"]], env=os.environ | settings, stdout=log, stderr=log
    )
try:
    log_match("listening on")
    flood()
finally:
    server.terminate()
    server.wait()
