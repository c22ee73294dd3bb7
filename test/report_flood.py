#!/usr/bin/env python3
# 70 accounts each report all of another's full share of the longest posts, and it's then disabled.
import os
from concurrent.futures import ThreadPoolExecutor
from support import LONGEST_ITEM, joined, serving, signed_in


def cpu_seconds(process):
    counts = open(f"/proc/{process.pid}/stat").read().rpartition(")")[2].split()
    return (int(counts[11]) + int(counts[12])) / os.sysconf("SC_CLK_TCK")


with serving() as server, ThreadPoolExecutor(4) as pool:
    admin, ann, bo, spammer = signed_in("admin"), joined("ann"), joined("bo"), joined("spammer")
    flood = [spammer.give(LONGEST_ITEM) for _ in range(300)]
    reporters = [joined(f"reporter{i}") for i in range(70)]
    list(pool.map(lambda it: [it.call("moderation/report", id=id, reason="spam") for id in flood], reporters))
    lamp = ann.give({"title": "Lamp"})
    bo.call("moderation/report", id=lamp, reason="It sparks")

    # This goes by the server's own time, since the other scripts share the machine.
    spammer_id, started = admin.id_of("spammer"), cpu_seconds(server)
    admin.call("people/set_disabled", id=spammer_id, is_disabled=True)
    spent = cpu_seconds(server) - started
    print(f"Disabling took {spent:.2f} s of the processor.")
    assert spent < 2

    assert spammer.refusal_of("account/my_name") == 401
    for id in flood:
        assert admin.call("posts/one", id=id)["removal_reason"] == "The giver's account was disabled"
    waiting = admin.call("moderation/reported")["posts"]
    assert [(post["id"], post["reports"]) for post in waiting] == [(lamp, [{"reporter": "bo", "reason": "It sparks"}])]
