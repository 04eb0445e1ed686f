#!/usr/bin/env python3
# Starts the built server on a hotel that was saved before there were repairs, by the build of
# commit b77e722. It has a room at each status, and shown.json has what that build showed of it.
import http.cookiejar, json, os, pathlib, subprocess, tarfile, tempfile, time, urllib.error, urllib.request, uuid

FOLDER = pathlib.Path(__file__).resolve().parent / "older_hotel"
URL = os.environ["URL"]
browser = urllib.request.build_opener(urllib.request.HTTPCookieProcessor(http.cookiejar.CookieJar()))


def call(export, **arguments):
    headers = {"Content-Type": "application/json", "Idempotency-Key": str(uuid.uuid4()), "Origin": URL}
    request = urllib.request.Request(f"{URL}/_calls/{export}", json.dumps(arguments).encode(), headers)
    return json.loads(browser.open(request, timeout=30).read() or "null")


def wait_for_start():
    for _ in range(300):
        try:
            return urllib.request.urlopen(f"{URL}/healthz", timeout=30)
        except OSError:
            time.sleep(0.1)
    raise SystemExit("The server didn't start.")


# Reports have gained a list of the tasks that needed repair, which has to be empty here.
def as_before(shown):
    if isinstance(shown, list):
        return [as_before(item) for item in shown]
    if isinstance(shown, dict):
        return {key: as_before(item) for key, item in shown.items() if (key, item) != ("needed_repair", [])}
    return shown


def status_of(room_id):
    return next(tile["state"]["status"] for tile in call("board/tiles") if tile["state"]["id"] == room_id)


def check():
    call("account/sign_in", email="admin@example.com", password="a-long-password")
    assert call("repairs/list") == {"open": [], "closed": []}
    for export, arguments, shown in json.loads((FOLDER / "shown.json").read_text()):
        assert as_before(call(export, **arguments)) == shown, (export, arguments)

    # A room that the older build released goes through a repair like any other.
    room_id = next(tile["state"]["id"] for tile in call("board/tiles") if tile["state"]["status"] == "ready")
    repair_id = call("repairs/report", room_id=room_id, note="It leaks.", severity="serious")
    assert status_of(room_id) == "awaiting_repair"
    call("repairs/close", id=repair_id)
    assert status_of(room_id) == "waiting"

    # A guest whom the older build checked in can be checked out, but that can't be undone instead.
    tile = next(tile for tile in call("board/tiles") if tile["state"]["status"] == "occupied")
    room_id = tile["state"]["id"]
    assert "check_in_to_undo" not in tile
    try:
        call("front_desk/undo_check_in", id=room_id, check_in_id="")
        raise SystemExit("An older check-in was undone.")
    except urllib.error.HTTPError as refusal:
        assert "That check-in to room 106" in refusal.read().decode()
    call("front_desk/move_room", seen=tile["state"], move="check_out")
    assert status_of(room_id) == "to_prepare"


with tempfile.TemporaryDirectory() as data:
    with tarfile.open(FOLDER / "data.tar.gz") as archive:
        archive.extractall(data)
    server = subprocess.Popen([os.environ["PROGRAM"]], env={**os.environ, "DATA": data, "SMTP": "log"})
    try:
        wait_for_start()
        check()
    finally:
        server.terminate()
        server.wait()
