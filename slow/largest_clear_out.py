#!/usr/bin/env python3
# Offers a full share of the longest posts at once, with 200 neighbors in each line, while the
# first of them leaves and rejoins. It takes an hour, since no post closes sooner.
# Run `stet build` and then `slow/largest_clear_out.py tmp/main`.
import collections, datetime, json, os, re, socket, subprocess, sys, tempfile, time
import urllib.request, uuid
from concurrent.futures import ThreadPoolExecutor

POSTS, ASKERS = 300, 200
ITEM = {"title": "🪔" * 80, "description": "🪔" * 2_000, "area": "🪔" * 60}
PICKUP = {"address": "🪔" * 200, "directions": "🪔" * 500}


class Neighbor:
    def __init__(self, name):
        self.opener = urllib.request.build_opener(urllib.request.HTTPCookieProcessor())
        joining = {"name": name, "email": f"{name}@example.com", "password": "a-password"}
        earlier = len(mailed_codes())
        self.call("account/join", **joining, code=None)
        self.call("account/join", **joining, code=wait_for("a code", lambda: mailed_codes()[earlier:])[0])

    def call(self, export, **arguments):
        headers = {"content-type": "application/json", "idempotency-key": str(uuid.uuid4())}
        url, body = f"http://127.0.0.1:{port}/_calls/{export}", json.dumps(arguments).encode()
        return json.load(self.opener.open(urllib.request.Request(url, body, headers)))

    def timed(self, export, **arguments):
        started = time.monotonic()
        reply = self.call(export, **arguments)
        print(f"{export} took {time.monotonic() - started:.3f} s.")
        return reply


def log():
    return open("server.log", errors="replace").read()


def mailed_codes():
    return re.findall(r"mail:   (\S+)\n", log())


def wait_for(what, find):
    deadline = time.monotonic() + 120
    while not (found := find()):
        if time.monotonic() > deadline:
            sys.exit(f"Gave up waiting for {what}.")
        time.sleep(0.1)
    return found


def play():
    ann, askers = Neighbor("ann"), [Neighbor(f"asker{i}") for i in range(ASKERS)]
    closing = time.time() + 3_660
    closes_at = datetime.datetime.fromtimestamp(closing, datetime.timezone.utc).isoformat(timespec="seconds")
    ids = [ann.call("posts/add", new_post={"item": ITEM, "pickup": PICKUP}, closes_at=closes_at)
           for _ in range(POSTS)]

    def ask_for_all(asker):
        for id in ids:
            asker.call("requests/ask", id=id, seen={"item": ITEM}, note="")

    list(ThreadPoolExecutor(8).map(ask_for_all, askers))
    askers[0].call("stars/place", id=ids[0], seen=None)
    time.sleep(closing - time.time())
    wait_for("closing", lambda: ann.call("activity/to_do")["giveaways"] == POSTS)

    assert len(ann.timed("activity/my_giveaways")) == POSTS
    assert len(askers[0].timed("activity/my_requests")) == POSTS
    assert len(ann.timed("askers/line", id=ids[0])) == ASKERS
    for asker in askers[:-1]:
        asker.call("offers/pass", id=ids[0], seen="waiting")
    askers[-1].timed("offers/pass", id=ids[0], seen="waiting")
    for asker in askers[2:]:
        asker.call("rejoining/rejoin", id=ids[0], seen=None)
    askers[1].timed("rejoining/rejoin", id=ids[0], seen=None)
    shown = ann.timed("clear_out/preview")
    ann.timed("clear_out/confirm", seen=[proposal["pairing"] for proposal in shown])

    offered = {row["post"]["id"]: row["neighbor"]
               for row in ann.call("activity/my_giveaways") if row["status"] == "offered"}
    assert offered == {proposal["pairing"]["post_id"]: proposal["name"] for proposal in shown}
    shares = collections.Counter(offered.values())
    assert len(offered) == POSTS and len(shares) == ASKERS and max(shares.values()) == 2

    askers[0].timed("rejoining/rejoin", id=ids[0], seen=None)
    assert askers[0].timed("requests/mine", id=ids[0])["ahead"] == 1
    assert askers[0].call("stars/mine")["post_id"] == ids[0]
    wait_for("the emails", lambda: log().count("You've been offered something: ") == POSTS)


program = os.path.abspath(sys.argv[1])
with socket.create_server(("127.0.0.1", 0)) as free:
    port = free.getsockname()[1]

with tempfile.TemporaryDirectory() as folder:
    os.chdir(folder)
    settings = {"PORT": str(port), "SMTP": "log"}
    server = subprocess.Popen([program], env=settings, stderr=open("server.log", "w"), stdout=subprocess.PIPE)
    try:
        assert server.stdout.readline().startswith(b"ready")
        play()
    finally:
        server.terminate()
        server.wait()
