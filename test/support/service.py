"""Starts the built program for a script, calls it, and looks in its database."""
import contextlib
import hashlib
import json
import os
import secrets
import subprocess
import time
import urllib.error
import urllib.request
from concurrent.futures import ThreadPoolExecutor


def digest(text):
    return "sha256:" + hashlib.sha256(text.encode()).hexdigest()


def put(path, text):
    return {"op": "put", "path": path, "edition": digest(text)}


def hide(path):
    return {"op": "hide", "path": path}


def copy(image, source, destination):
    return {"op": "copy", "image": image, "from": source, "to": destination}


class Service:
    def __init__(self, token):
        self.headers = {"authorization": f"Bearer {token}", "content-type": "application/json"}

    def call(self, path, body, status):
        data = None if body is None else json.dumps(body, separators=(",", ":")).encode()
        request = urllib.request.Request(os.environ["URL"] + path, data, self.headers)
        started = time.monotonic()
        try:
            reply = urllib.request.urlopen(request, timeout=300)
        except urllib.error.HTTPError as refusal:
            reply = refusal
        text = reply.read()
        if (seconds := time.monotonic() - started) > 0.2:
            print(f"{seconds:6.1f} s  {request.get_method()} {path}", flush=True)
        assert reply.status == status, (path, reply.status, text[:300])
        return json.loads(text)

    def get(self, path):
        return self.call(path, None, 200)

    def all_items(self, path):
        """Returns the items of every page of a list."""
        items, after = [], ""
        while after is not None:
            page = self.get(f"{path}?after={after}")
            items += page["items"]
            after = page.get("next")
        return items

    def submit(self, name, parent, layers, status):
        listed = [{"changes": changes} for changes in layers]
        return self.call("/images", {"name": name, "parent": parent, "layers": listed}, status)

    def add_image(self, name, parent, layers):
        return self.submit(name, parent, layers, 201)["id"]

    def retire(self, image):
        assert self.call(f"/images/{image}/retire", {}, 200)["id"] == image

    def add_team(self, name):
        account = self.call("/accounts", {"name": name, "role": "team"}, 201)["id"]
        return Service(self.call(f"/accounts/{account}/token", {}, 201)["token"])

    def add_flag(self, texts):
        flag = {"file": "libssl", "reason": "It leaks keys.", "editions": list(map(digest, texts))}
        return self.call("/flags", flag, 201)["id"]


def at_once(callers, ask):
    with ThreadPoolExecutor(len(callers)) as pool:
        return list(pool.map(ask, callers))


@contextlib.contextmanager
def running():
    token = secrets.token_hex(16)
    server = subprocess.Popen([os.environ["PROGRAM"]], env={**os.environ, "ADMIN_TOKEN": token})
    try:
        wait_until_ready(server)
        yield Service(token)
    finally:
        server.terminate()
        server.wait()


def wait_until_ready(server):
    deadline = time.monotonic() + 60
    while True:
        try:
            return urllib.request.urlopen(os.environ["URL"] + "/healthz").close()
        except OSError:
            assert server.poll() is None and time.monotonic() < deadline, "the server didn't start"
            time.sleep(0.1)


def wait_until(test, complaint):
    deadline = time.monotonic() + 60
    while not test():
        assert time.monotonic() < deadline, complaint
        time.sleep(0.05)


def psql(*arguments):
    return ["psql", "-qXAt", "-v", "ON_ERROR_STOP=1", *arguments, os.environ["DATABASE_URL"]]


def sql(statement):
    return subprocess.run(psql("-c", statement), check=True, stdout=subprocess.PIPE, text=True).stdout


def rows_read(work):
    """Returns how many files' rows Postgres reads for `work`, on a server that's started for it.
    Unlike a time, that's the same on every machine."""
    repeats = 8  # Postgres may plan a statement differently after its fifth use.
    before = rows_read_so_far()
    with running() as service:
        for _ in range(repeats):
            work(service)
    return (rows_read_so_far() - before) // repeats


def rows_read_so_far():
    # A connection reports the last of its counts as it closes.
    others = """select count(*) from pg_stat_activity where datname = current_database()
        and backend_type = 'client backend' and pid <> pg_backend_pid()"""
    wait_until(lambda: int(sql(others)) == 0, "the server's connections didn't close")
    return int(sql("""select seq_tup_read
        + (select sum(idx_tup_read) from pg_stat_user_indexes where relname = 'trace')
        from pg_stat_user_tables where relname = 'trace'"""))
