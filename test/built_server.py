"""What the scripts share: starting the built server, calling it, and setting up a play. This has no #!
line, so `stet test --scripts` doesn't run it."""
import http.client, json, os, subprocess, time, uuid

TIERS = ["front", "middle", "rear", "balcony"]
SIDES = ["far_left", "left", "center", "right", "far_right"]
ADMIN = {"email": "admin@example.com", "password": "a-long-password"}


def send(method, path, body=None, cookie=""):
    connection = http.client.HTTPConnection("127.0.0.1", int(os.environ["PORT"]), timeout=30)
    headers = {"content-type": "application/json", "idempotency-key": str(uuid.uuid4()),
               "origin": os.environ["URL"], "cookie": cookie}
    connection.request(method, path, body, headers)
    reply = connection.getresponse()
    text = reply.read()
    connection.close()
    assert reply.status < 300, (path, reply.status, text)
    return reply, text


def call(cookie, name, **arguments):
    _, text = send("POST", f"/_calls/{name}", json.dumps(arguments), cookie)
    return json.loads(text) if text else None


def start(folder, admin):
    settings = {"DATA": folder, "ADMIN_EMAIL": admin["email"], "ADMIN_PASSWORD": admin["password"]}
    return subprocess.Popen([os.environ["PROGRAM"]], env=os.environ | settings, stderr=subprocess.DEVNULL)


def sign_in(admin):
    for _ in range(300):
        try:
            reply, _ = send("POST", "/_calls/account/sign_in", json.dumps(admin))
            return "; ".join(value.split(";")[0] for value in reply.headers.get_all("set-cookie"))
        except ConnectionError:
            time.sleep(0.1)
    raise SystemExit("the server didn't start")


def while_serving(folder, work, admin=ADMIN):
    server = start(folder, admin)
    try:
        return work(sign_in(admin))
    finally:
        server.kill()
        server.wait()


def set_up(cookie, moment_count):
    play = call(cookie, "plays/add", details={"title": "Hamlet", "venue": ""})
    places = [{"name": f"{tier} {side}", "seats": 50, "tier": tier, "from": side, "to": side}
              for tier in TIERS for side in SIDES]
    sections = [call(cookie, "sections/add", play_id=play, details=place) for place in places]
    details = {"title": "t" * 100, "scene": "s" * 60, "signer": "w" * 60, "cue": "c" * 500}
    moments = [call(cookie, "moments/add", play_id=play, details=details, spot="center") for _ in range(moment_count)]
    return play, sections, moments
