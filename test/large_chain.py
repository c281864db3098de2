#!/usr/bin/env python3
"""Runs the built server with the longest memo for 500 stores, with 10,000 deadlines, with the
longest subjects and wording, and with an import of 2,000."""
import email
import email.policy
import json
import os
import queue
import re
import socketserver
import subprocess
import tempfile
import threading
import time
import urllib.error
import urllib.request

STORES, MEMOS, MOST_STORES = 500, 20, 2000
REGIONS = ["North", "South", "East", "West", "Wales"]
PROSE = "{Store name} closes at {Closing time}. " + "Lorem ipsum. " * 200
opener = urllib.request.build_opener(urllib.request.HTTPCookieProcessor())


class Refused(Exception):
    pass


def call(export, **arguments):
    request = urllib.request.Request(
        f"{os.environ['URL']}/_calls/{export}",
        json.dumps(arguments).encode(),
        {"content-type": "application/json"},
    )
    try:
        return json.load(opener.open(request, timeout=60))
    except urllib.error.HTTPError as refusal:
        raise Refused(f"{export} got {refusal.code}: {refusal.read().decode()}")


def timed(label, work):
    start = time.monotonic()
    result = work()
    print(f"{label}: {time.monotonic() - start:.2f} s")
    return result


def import_stores(closing_time):
    rows = [f"{n},Store {n},{REGIONS[n % 5]},{closing_time}" for n in range(1, STORES + 1)]
    text = "\n".join(["Store number,Store name,Region,Closing time"] + rows)
    call("importing/apply", text=text, seen=call("importing/preview", text=text))


def publish(passage_count, passage_size, words=PROSE, limit=None, title="Hours"):
    text = words[:passage_size]
    passages = [{"id": n, "text": text, "conditions": []} for n in range(passage_count)]
    memo_id, draft = call("memos/create"), {"title": title, "passages": passages}
    if limit:
        draft["limit"] = limit
    was = call("memos/one", id=memo_id)["draft"]
    call("memos/save", id=memo_id, change={"was": was, "now": draft})
    call("publishing/publish", seen={"id": memo_id, "draft": draft})
    return memo_id


def import_all(names, value):
    rows = [[str(n), f"Store {n}"] + [value] * len(names) for n in range(1, MOST_STORES + 1)]
    text = "\n".join("\t".join(row) for row in [["Store number", "Store name"] + names] + rows)
    call("importing/apply", text=text, seen=call("importing/preview", text=text))
    saved = call("stores/list")
    assert len(saved) == MOST_STORES
    assert {fact["value"] for store in saved for fact in store["facts"]} == {value}


def largest_import():
    """Has the most details, with the longest names and values."""
    names = [f"Detail {n}".ljust(60, "x") for n in range(40)]
    for name in names:
        call("details/add", name=name, kind="text", choices=[])
    timed("add the most stores", lambda: import_all(names, "a" * 200))
    timed("change them all", lambda: import_all(names, "b" * 200))

    rows = [f"{n}\t" + "\t".join(['"%s"' % ("c" * 200)] * 40) for n in range(1, MOST_STORES - 1)]
    dittos = [f"{n}\t" + "c\t" * 39 + '"' for n in (MOST_STORES - 1, MOST_STORES)]
    text = "\n".join(["\t".join(["Store number"] + names)] + rows + dittos)
    try:
        call("importing/preview", text=text)
    except Refused as refusal:
        assert f"Line {MOST_STORES} " in str(refusal), refusal
    else:
        raise AssertionError("ditto marks swallowed the last row")


def many_memos():
    call("details/add", name="Region", kind="choice", choices=REGIONS)
    call("details/add", name="Closing time", kind="text", choices=[])
    timed("import the stores", lambda: import_stores("9pm"))
    timed(f"publish {MEMOS} memos", lambda: [publish(10, 300) for _ in range(MEMOS)])
    timed("change every store's wording of each", lambda: import_stores("10pm"))
    longest = timed("publish the longest memo", lambda: publish(50, 2000))

    assert len(timed("track it", lambda: call("tracking/recipients", id=longest))) == STORES
    listed = timed("list the memos", lambda: call("home/memo_list"))["memos"]
    assert [memo["progress"]["unmanaged_stores"] for memo in listed] == [STORES] * (MEMOS + 1)

    try:
        import_stores("11pm")
    except Refused as refusal:
        assert "too much text to send at once" in str(refusal), refusal
    else:
        raise AssertionError("every memo was rewritten at once, which is over the limit")


def many_deadlines():
    """The shortest limit is an hour, so src/overdue.tests has these once they've passed."""
    call("details/add", name="Region", kind="choice", choices=REGIONS)
    call("details/add", name="Closing time", kind="text", choices=[])
    import_stores("9pm")
    for n in range(1, STORES + 1):
        call("people/invite", name=f"Manager {n}", email=f"{n}@example.com", role="manager", store=n)

    limit = {"count": 1, "unit": "hours"}
    ids = timed("publish timed memos", lambda: [publish(10, 300, limit=limit) for _ in range(MEMOS)])
    deadlines = lambda: [it["deadline"] for it in call("tracking/recipients", id=ids[0])]
    first = timed("track one", deadlines)
    assert len(first) == STORES and len(set(first)) == 1 and all(first)

    timed("change every timed wording", lambda: import_stores("10pm"))
    assert deadlines() == first
    assert timed("look for the overdue", lambda: call("overdue/rows"))["total"] == 0
    timed("publish the longest memo, timed", lambda: publish(50, 2000, limit=limit))


def most_lines():
    """A line takes far more memory than its text, and this is as many as one change may send."""
    text = "\n".join(["Store number,Store name"] + [f"{n},Store {n}" for n in range(1, 134)])
    call("importing/apply", text=text, seen=call("importing/preview", text=text))
    timed("publish the most lines", lambda: publish(50, 2000, "a\n" * 1000))


class Relay(socketserver.StreamRequestHandler):
    """Takes any email, and keeps those about memos, and the code that invites Mo."""

    mails, codes = queue.Queue(), queue.Queue()

    def handle(self):
        self.wfile.write(b"220 ready\r\n")
        for command in self.rfile:
            if command.startswith(b"QUIT"):
                return
            if command.startswith(b"DATA"):
                self.wfile.write(b"354 go on\r\n")
                mail = b""
                for line in self.rfile:
                    if line == b".\r\n":
                        break
                    mail += line
                if b"/read/" in mail:
                    self.mails.put(mail)
                elif b"mo@example.com" in mail:
                    text = email.message_from_bytes(mail, policy=email.policy.default).get_content()
                    self.codes.put(re.search(r"/reset#(\S+)", text)[1])
            self.wfile.write(b"250 ok\r\n")


def expect_subjects(titles):
    """Python's parser stands for a mail program. `titles` is by store number."""
    arrived = {}
    for _ in titles:
        raw = Relay.mails.get(timeout=60)
        assert raw.isascii() and max(map(len, raw.splitlines())) <= 998
        mail = email.message_from_bytes(raw, policy=email.policy.default)
        arrived[int(mail["to"].addresses[0].username)] = mail["subject"]
    for n, title in titles.items():
        assert arrived[n] == f"Please acknowledge: {title}", (title, arrived[n])


def longest_subjects():
    """Each store's X fills the title, and 40 blanks of 200 characters make the longest."""
    odd = ['Crème fraîche: "£2 off" ends', "é" * 120, "=?utf-8?q?Hours?=", "a" * 200, "🥐" * 200]
    values = {n: odd[n - 1] if n <= len(odd) else f"Aisle {n}" for n in range(1, STORES + 1)}
    call("details/add", name="X", kind="text", choices=[])
    rows = [f"{n}\tStore {n}\t{value}" for n, value in values.items()]
    text = "\n".join(["Store number\tStore name\tX"] + rows)
    call("importing/apply", text=text, seen=call("importing/preview", text=text))
    for n in values:
        call("people/invite", name=f"Manager {n}", email=f"{n}@example.com", role="manager", store=n)

    for blanks in [1, 40]:
        publish(50, 2000, "Lorem ipsum. " * 200, title="{X}" * blanks)
        titles = {n: value * blanks for n, value in values.items()}
        timed(f"email every manager a title of {blanks} × X", lambda: expect_subjects(titles))


def longest_wording():
    """Every passage is all blanks, of 200 characters each, and the seal covers the lot."""
    call("details/add", name="X", kind="text", choices=[])
    text = "Store number,Store name,X\n1,Leith," + "🥐" * 200
    call("importing/apply", text=text, seen=call("importing/preview", text=text))
    memo_id = publish(50, 1998, "{X}" * 666)
    call("people/invite", name="Mo", email="mo@example.com", role="manager", store=1)
    call("reset/set_password", code=Relay.codes.get(timeout=60), password="a-password")
    call("account/sign_in", email="mo@example.com", password="a-password")

    letter = timed("open the longest wording", lambda: call("inbox/open", memo_id=memo_id))["letter"]
    timed("acknowledge it", lambda: call("inbox/acknowledge", shown=letter["id"]))
    assert call("inbox/open", memo_id=memo_id)["last_acknowledged"]["wording"] == letter["wording"]


def on_new_server(run, mail={"SMTP": "log"}):
    admin = {"ADMIN_EMAIL": "admin@example.com", "ADMIN_PASSWORD": "a-password"}
    with tempfile.TemporaryDirectory() as data:
        server = subprocess.Popen(
            [os.environ["PROGRAM"]],
            env=os.environ | admin | mail | {"DATA": data},
            stdout=subprocess.PIPE,
            stderr=subprocess.DEVNULL,
        )
        try:
            assert server.stdout.readline().startswith(b"ready"), "the server didn't start"
            call("account/sign_in", email="admin@example.com", password="a-password")
            run()
        finally:
            server.terminate()
            server.wait()


on_new_server(many_memos)
on_new_server(many_deadlines)
on_new_server(largest_import)
on_new_server(most_lines)

with socketserver.ThreadingTCPServer(("127.0.0.1", 0), Relay) as relay:
    threading.Thread(target=relay.serve_forever, daemon=True).start()
    sender = {"MAIL_FROM": "app@example.com", "SITE_URL": os.environ["URL"]}
    for run in [longest_subjects, longest_wording]:
        on_new_server(run, sender | {"SMTP": f"127.0.0.1:{relay.server_address[1]}"})
    relay.shutdown()
