"""Runs the built server and calls it, for the scripts here and in slow/."""
import json, os, re, subprocess, time, uuid
from contextlib import contextmanager
from pathlib import Path
from urllib import error, request

URL = os.environ["URL"].rstrip("/")
PASSWORD = "a-long-test-password"


@contextmanager
def running():
    settings = {**os.environ, "ADMIN_EMAIL": "admin@example.com", "ADMIN_PASSWORD": PASSWORD, "SMTP": "log"}
    with open("server.log", "w") as log:
        server = subprocess.Popen([os.environ["PROGRAM"]], env=settings, stdout=log, stderr=log)
        try:
            wait_for_log("listening", 1)
            yield
        finally:
            server.kill()
            server.wait()


def client():
    """Returns a function that calls the server, with cookies of its own."""
    opener = request.build_opener(request.ProxyHandler({}), request.HTTPCookieProcessor())

    def call(export, **arguments):
        headers = {
            "content-type": "application/json",
            "origin": URL,
            "idempotency-key": str(uuid.uuid4()),
        }
        body = json.dumps(arguments, ensure_ascii=False).encode()
        with opener.open(request.Request(f"{URL}/_calls/{export}", body, headers), timeout=60) as reply:
            return json.loads(reply.read() or "null")

    return call


def refusal(call, export, **arguments):
    """Returns the body of the reply to a call that has to be refused."""
    try:
        call(export, **arguments)
    except error.HTTPError as refused:
        return refused.read().decode()
    raise AssertionError(f"{export} wasn't refused")


def wait_for_log(pattern, count):
    """Returns the latest match, once the server has logged this many."""
    for _ in range(600):
        found = re.findall(pattern, Path("server.log").read_text())
        if len(found) >= count:
            return found[-1]
        time.sleep(0.1)
    raise TimeoutError(f"the server didn't log {pattern}")


def signed_in(name):
    call = client()
    call("account/sign_in", email=f"{name}@example.com", password=PASSWORD)
    return call


def invited(lead, number):
    name = f"caller{number}"
    lead("people/invite", name=name, email=f"{name}@example.com", role="caller")
    code = wait_for_log(r"/reset#([\w.-]+)", number)
    client()("reset/set_password", code=code, password=PASSWORD)
    return signed_in(name)
