#!/usr/bin/env python3
# Disables a neighbor who has made their full share of the longest posts, each asked for and reported.
import datetime, json, os, re, subprocess, sys, time, urllib.request, uuid

URL = os.environ["URL"].rstrip("/")
WIDEST = "🪔"


class Client:
    def __init__(self):
        self.opener = urllib.request.build_opener(urllib.request.HTTPCookieProcessor())

    def call(self, export, **arguments):
        headers = {"content-type": "application/json", "idempotency-key": str(uuid.uuid4())}
        body = json.dumps(arguments).encode()
        return json.load(self.opener.open(urllib.request.Request(f"{URL}/_calls/{export}", body, headers)))


def wait_for(what, find):
    deadline = time.monotonic() + 30
    while not (found := find()):
        if time.monotonic() > deadline:
            sys.exit(f"Gave up waiting for {what}.")
        time.sleep(0.1)
    return found


def is_serving():
    try:
        return urllib.request.urlopen(f"{URL}/healthz").status == 200
    except OSError:
        return False


def play():
    admin, ann = Client(), Client()
    admin.call("account/sign_in", email="admin@example.com", password="a-password")
    joining = {"name": "ann", "email": "ann@example.com", "password": "a-password"}
    ann.call("account/join", **joining, code=None)
    code = wait_for("the code", lambda: re.search(r"mail:   (\S+)\n", open("server.log").read()))[1]
    ann.call("account/join", **joining, code=code)

    item = {"title": WIDEST * 80, "description": WIDEST * 2_000, "area": WIDEST * 60}
    pickup = {"address": WIDEST * 200, "directions": WIDEST * 500}
    tomorrow = datetime.datetime.now(datetime.timezone.utc) + datetime.timedelta(days=1)
    for _ in range(300):
        id = ann.call("posts/add", new_post={"item": item, "pickup": pickup},
                      closes_at=tomorrow.isoformat(timespec="seconds"))
        admin.call("requests/ask", id=id, seen={"item": item}, note=WIDEST * 500)
        admin.call("moderation/report", id=id, reason=WIDEST * 300)

    assert len(admin.call("moderation/reported")) == 300
    ann_id = next(person["id"] for person in admin.call("people/list") if person["name"] == "ann")
    started = time.monotonic()
    admin.call("people/set_disabled", id=ann_id, is_disabled=True)
    print(f"Disabling took {time.monotonic() - started:.2f} s.")

    assert [post["status"] for post in admin.call("moderation/all_posts")] == ["removed"] * 300
    assert [row["standing"] for row in admin.call("activity/my_requests")] == ["called_off"] * 300
    assert admin.call("moderation/reported") == []


settings = {"ADMIN_EMAIL": "admin@example.com", "ADMIN_PASSWORD": "a-password", "SMTP": "log"}
server = subprocess.Popen(
    [os.environ["PROGRAM"]], env=os.environ | settings, stderr=open("server.log", "w"))
try:
    wait_for("the server", is_serving)
    play()
finally:
    server.terminate()
    server.wait()
