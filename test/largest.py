#!/usr/bin/env python3
# Gives the built server the longest text that it takes, in the most passages, with a third of them
# reserved and a year of evenings. Each screen's query has to be right, and quick.
import datetime, json, os, subprocess, time, urllib.error, urllib.request, uuid

LINES = 3000
URL = os.environ["URL"]
opener = urllib.request.build_opener(urllib.request.ProxyHandler({}))
cookie = ""


def call(name, **arguments):
    global cookie
    headers = {
        "content-type": "application/json",
        "origin": URL,
        "cookie": cookie,
        "idempotency-key": str(uuid.uuid4()),
    }
    request = urllib.request.Request(f"{URL}/_calls/{name}", json.dumps(arguments).encode(), headers)
    started = time.monotonic()
    try:
        reply = opener.open(request, timeout=10)
    except urllib.error.HTTPError as refusal:
        raise SystemExit(f"{name}: {refusal.code} {refusal.read()}")
    if name != "turns/reserve":
        print(f"{name}: {time.monotonic() - started:.2f} s")
    for header in reply.headers.get_all("set-cookie") or []:
        cookie += header.split(";")[0] + "; "
    return json.loads(reply.read() or "null")


def wait_for_server():
    for _ in range(300):
        try:
            return opener.open(f"{URL}/healthz", timeout=10)
        except OSError:
            time.sleep(0.1)
    raise SystemExit("the server didn't start")


def fill_and_read():
    call("account/sign_in", email="leader@example.com", password="a-long-password")
    latin = "Gallia est omnis divisa in partes tres, " * 15
    text = {
        "title": "Longum", "latin": f"{latin}\n\n" * LINES,
        "first_line": 1, "passage_length": 1, "expected_pace": 70,
    }
    call("texts/add", text=text)
    today = datetime.date.fromisoformat(call("programme/all")["today"])
    first = str(today - datetime.timedelta(days=2))
    call("evenings/add", series={"first": first, "count": 40, "weeks_apart": 1, "remark": ""})
    for line in range(1, LINES + 1, 3):
        call("turns/reserve", work_id=1, lines={"first": line, "last": line})
    call("readings/record", work_id=1, date=first, last_line=75)

    assert len(call("reader/whole_text")["passages"]) == LINES
    assert len(call("home/overview")["mine"]) == 975
    assert call("programme/all")["coming"][-1]["lines"] == {"first": 2926, "last": 3000}

    # The whole text in one evening, which gives or takes the most readers in one change.
    call("readings/correct", date=first, change={"was": 75, "now": LINES})
    assert call("programme/all")["past"][0]["readers"] == ["Leader"]
    call("readings/undo", date=first, seen={"first": 1, "last": LINES})
    call("readings/record", work_id=1, date=first, last_line=LINES)
    assert call("programme/all")["past"][0]["readers"] == ["Leader"]

    # The next text is as long, and calls off an evening that has passed since.
    idle = str(today - datetime.timedelta(days=1))
    call("evenings/add", series={"first": idle, "count": 40, "weeks_apart": 1, "remark": ""})
    assert call("texts/idle_evenings") == [idle]
    call("texts/add", text=text)
    assert call("programme/all")["coming"][0]["date"] > str(today)


settings = {"ADMIN_EMAIL": "leader@example.com", "ADMIN_PASSWORD": "a-long-password"}
with open("server.log", "w") as log:
    server = subprocess.Popen([os.environ["PROGRAM"]], env=os.environ | settings, stderr=log, stdout=log)
    try:
        wait_for_server()
        fill_and_read()
    finally:
        server.terminate()
        server.wait()
