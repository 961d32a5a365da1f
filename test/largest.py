#!/usr/bin/env python3
# Gives the built server the longest text that it takes, in the most passages, with a third of them
# reserved and stood in for, and a year of evenings. Each screen's query has to be right, and quick.
import datetime, json, os, re, subprocess, time, urllib.error, urllib.request, uuid

LINES = 3000
URL = os.environ["URL"]
opener = urllib.request.build_opener(urllib.request.ProxyHandler({}))
cookie = ""


def call(name, /, refusal=None, **arguments):
    global cookie
    headers = {
        "content-type": "application/json",
        "origin": URL,
        "cookie": cookie,
        "idempotency-key": str(uuid.uuid4()),
    }
    request = urllib.request.Request(f"{URL}/_calls/{name}", json.dumps(arguments).encode(), headers)
    started = time.monotonic()
    try:
        reply = opener.open(request, timeout=10)
    except urllib.error.HTTPError as error:
        reason = error.read().decode()
        if refusal and error.code == 400 and refusal in reason:
            return
        raise SystemExit(f"{name}: {error.code} {reason}")
    assert not refusal, f"{name} wasn't refused"
    if name not in ["turns/reserve", "stand_ins/volunteer"]:
        print(f"{name}: {time.monotonic() - started:.2f} s")
    for header in reply.headers.get_all("set-cookie") or []:
        cookie += header.split(";")[0] + "; "
    return json.loads(reply.read() or "null")


def wait_for_server():
    for _ in range(300):
        try:
            return opener.open(f"{URL}/healthz", timeout=10)
        except OSError:
            time.sleep(0.1)
    raise SystemExit("the server didn't start")


def fill_and_read():
    call("account/sign_in", email="leader@example.com", password="a-long-password")
    latin = "Gallia est omnis divisa in partes tres, " * 15
    text = {
        "title": "Longum", "latin": f"{latin}\n\n" * LINES,
        "first_line": 1, "passage_length": 1, "expected_pace": 70,
    }
    call("texts/add", text=text)
    today = datetime.date.fromisoformat(call("programme/all")["today"])
    first = str(today - datetime.timedelta(days=2))
    call("evenings/add", series={"first": first, "count": 40, "weeks_apart": 1, "remark": ""})
    for line in range(1, LINES + 1, 3):
        call("turns/reserve", work_id=1, lines={"first": line, "last": line})
    call("readings/record", work_id=1, date=first, last_line=75)

    assert len(call("reader/whole_text")["passages"]) == LINES
    assert len(call("home/overview")["mine"]) == 975
    assert call("programme/all")["coming"][-1]["lines"] == {"first": 2926, "last": 3000}

    # The whole text in one evening, which gives or takes the most readers in one change.
    call("readings/correct", date=first, change={"was": 75, "now": LINES})
    assert call("programme/all")["past"][0]["readers"] == ["Leader"]
    call("readings/undo", date=first, seen={"first": 1, "last": LINES})
    call("readings/record", work_id=1, date=first, last_line=LINES)
    assert call("programme/all")["past"][0]["readers"] == ["Leader"]

    # The next text is as long, and calls off an evening that has passed since.
    idle = str(today - datetime.timedelta(days=1))
    call("evenings/add", series={"first": idle, "count": 40, "weeks_apart": 1, "remark": ""})
    assert call("texts/idle_evenings") == [idle]
    call("texts/add", text=text)
    assert call("programme/all")["coming"][0]["date"] > str(today)
    call("readings/undo", date=first, seen={"first": 1, "last": LINES}, refusal="set aside")
    call("evenings/call_off", date=idle, refusal="no evening")


def sign_in(name):
    global cookie
    cookie = ""
    call("account/sign_in", email=f"{name}@example.com", password="a-long-password")


def mailed_code():
    for _ in range(300):
        if found := re.search(r"/reset#([\w.-]+)", open("server.log").read()):
            return found[1]
        time.sleep(0.1)
    raise SystemExit("no invitation was printed")


# The second text is all due on one evening, when Cy stands in for the leader's third of it.
def stand_in_and_end():
    call("texts/set_expected_pace", work_id=2, change={"was": 70, "now": LINES})
    for line in range(1, LINES + 1, 3):
        call("turns/reserve", work_id=2, lines={"first": line, "last": line})
    date = call("programme/all")["coming"][0]["date"]
    call("absences/set_away", date=date, is_away=True)
    turns = [turn["number"] for turn in call("home/overview")["mine"]]
    call("people/invite", name="Cy", email="cy@example.com")
    call("reset/set_password", code=mailed_code(), password="a-long-password")

    sign_in("cy")
    for number in turns:
        call("stand_ins/volunteer", date=date, number=number)
    cards = call("home/overview")["standing_in"]
    assert len(cards) == 1000
    call("stand_ins/end", id=cards[0]["id"])
    call("reminders/set_wanted", is_wanted=False)

    sign_in("leader")
    assert sum(len(turn["covers"]) for turn in call("home/overview")["mine"]) == 999
    call("evenings/call_off", date=date)
    assert not any(turn["covers"] for turn in call("home/overview")["mine"])
    return turns


# The next evening has the whole text now. Moving it ends its stand-ins, and moving it back puts all
# of the leader's passages on an absence again.
def stand_in_and_move(turns):
    dates = [agenda["date"] for agenda in call("programme/all")["coming"]]
    call("absences/set_away", date=dates[0], is_away=True)
    sign_in("cy")
    for number in turns:
        call("stand_ins/volunteer", date=dates[0], number=number)

    sign_in("leader")
    last = str(datetime.date.fromisoformat(dates[-1]) + datetime.timedelta(days=1))
    call("evenings/move", date=dates[0], new_date=last)
    assert [agenda["date"] for agenda in call("programme/all")["coming"]] == dates[1:] + [last]
    call("evenings/move", date=last, new_date=dates[0])
    mine = call("home/overview")["mine"]
    assert all(turn["passage"]["my_clashes"] == dates[:1] and not turn["covers"] for turn in mine)


settings = {"ADMIN_EMAIL": "leader@example.com", "ADMIN_PASSWORD": "a-long-password", "SMTP": "log"}
with open("server.log", "w") as log:
    server = subprocess.Popen([os.environ["PROGRAM"]], env=os.environ | settings, stderr=log, stdout=log)
    try:
        wait_for_server()
        fill_and_read()
        stand_in_and_move(stand_in_and_end())
    finally:
        server.terminate()
        server.wait()
