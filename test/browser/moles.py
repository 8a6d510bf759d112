"""The built server, with the party that the scenes in src/friends.tests start from."""
import contextlib
import json
import os
import re
import subprocess
import tempfile
import urllib.request
import uuid

from chromium import wait_until

CODE = {
    "lower": "short short short short",
    "hold": "short long long long",
    "left": "long long long short",
    "right": "long short short long",
}


@contextlib.contextmanager
def served():
    """Yields a function that returns all that the server has printed, which includes its mail."""
    with tempfile.TemporaryDirectory() as folder, open(f"{folder}/log", "w") as log:
        process = subprocess.Popen([os.environ["PROGRAM"]], cwd=folder, stdout=log, stderr=log,
                                   env={**os.environ, "SMTP": "log"})
        try:
            wait_until("the server", is_up)
            yield lambda: open(log.name).read()
        finally:
            process.terminate()
            process.wait()


def is_up():
    try:
        return urllib.request.urlopen(os.environ["URL"] + "/healthz").status == 200
    except OSError:
        return False


class Person:
    def __init__(self, name, printed):
        self.cookie = ""
        details = {"name": name, "email": f"{name}@example.com", "password": "a-password"}
        seen = len(printed())
        mailed = lambda: re.search(r"mail: +(\w{4}-\w{4}-\w{4})", printed()[seen:])
        self.send("account/join", **details)
        wait_until("the mail", mailed)
        self.send("account/join", **details, code=mailed()[1])

    def send(self, export, **arguments):
        request = urllib.request.Request(
            f"{os.environ['URL']}/_calls/{export}", json.dumps(arguments).encode(),
            {"Content-Type": "application/json", "Cookie": self.cookie,
             "Idempotency-Key": str(uuid.uuid4())})
        with urllib.request.urlopen(request) as reply:
            self.cookie = reply.headers.get("Set-Cookie", self.cookie).split(";")[0]
            return json.loads(reply.read() or "null")


class Moles:
    """Ann hosts Bo and Cy. They have agreed on CODE, and Cy is the explorer."""

    def __init__(self, printed):
        self.ann, self.bo, self.cy = (Person(name, printed) for name in ["Ann", "Bo", "Cy"])
        self.id = self.ann.send("parties/start", name="Moles")
        self.address = f"/parties/{self.id}"
        for friend in [self.bo, self.cy]:
            friend.send("roster/join", code=self.party()["invitation"])
        for meaning, pattern in CODE.items():
            for place, tug in enumerate(pattern.split()):
                self.send(self.ann, "planning/set_tug", meaning=meaning, place=place, tug=tug)
        self.send(self.ann, "planning/name_explorer", member_id=self.party()["members"][2]["id"])

    def send(self, person, export, **arguments):
        return person.send(export, party_id=self.id, **arguments)

    def party(self):
        return self.send(self.ann, "parties/one")

    def crew_sight(self):
        return self.send(self.bo, "underground/look")["crew"]

    def turn(self):
        return self.crew_sight()["progress"]["turn"]

    def begin(self):
        shown = self.party()
        self.send(self.ann, "underground/begin", shown=shown["plan"], leg=shown.get("leg"))

    def call_off(self):
        self.send(self.ann, "underground/call_off", number=self.turn()["descent"])

    def signal(self, pattern):
        """Returns what arrived."""
        self.send(self.cy, "rope/send", turn=self.turn(), pattern=pattern.split())
        return " ".join(self.crew_sight()["heard"])

    def pick(self, choice, *crew):
        for person in crew or [self.ann, self.bo]:
            self.send(person, "rope/pick", turn=self.turn(), choice=choice)

    def begin_with(self, sent, arrives_as):
        """Calls off one descent after another, until the first signal arrives in this way."""
        self.begin()
        while self.signal(sent) != arrives_as:
            self.call_off()
            self.begin()
