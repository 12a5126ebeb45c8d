"""Helpers for scripts that run the built server."""
import contextlib
import json
import os
import subprocess
import time
import urllib.error
import urllib.request

PORTS = [int(os.environ["PORT"]) + i for i in range(2)]
PASSWORD = "a password for this test"


def send(copy, token, method, path, body=None):
    """Returns the reply's status and body."""
    headers = {"content-type": "application/json"}
    if token:
        headers["authorization"] = f"Bearer {token}"
    data = None if body is None else json.dumps(body).encode()
    url = f"http://127.0.0.1:{PORTS[copy % 2]}{path}"
    try:
        reply = urllib.request.urlopen(urllib.request.Request(url, data, headers, method=method))
    except urllib.error.HTTPError as refusal:
        reply = refusal
    return reply.status, reply.read()


def call(copy, token, method, path, body=None, status=200):
    answered, text = send(copy, token, method, path, body)
    assert answered == status, (method, path, answered, text)
    return json.loads(text) if text.startswith(b"{") else None


def post_in_time(most_seconds, copy, token, path, body, status):
    began = time.monotonic()
    reply = call(copy, token, "POST", path, body, status)
    seconds = time.monotonic() - began
    print(f"POST {path} took {seconds:.1f} s", flush=True)
    assert seconds < most_seconds
    return reply


def report_body(port="front", device_class="storage", vendor=7, model=9, serial="S1", report_id=None):
    """A report, which is of a certain drive unless the caller says otherwise."""
    body = {"port": port, "device": {"class": device_class, "vendor": vendor, "model": model, "serial": serial}}
    return body if report_id is None else body | {"report_id": report_id}


def report(copy, agent, body):
    return call(copy, agent, "POST", "/agent/reports", body)


def all_items(token, path):
    """Reads every page of a list, from both copies."""
    page = call(0, token, "GET", path)
    items = page["items"]
    while page.get("next"):
        page = call(1, token, "GET", f"{path}{'&' if '?' in path else '?'}after={page['next']}")
        items += page["items"]
    return items


def wait_until_up(copy):
    for _ in range(600):
        try:
            return call(copy, None, "GET", "/healthz")
        except OSError:
            time.sleep(0.1)
    raise TimeoutError("the server didn't start")


def start(port):
    settings = {"PORT": str(port), "ADMIN_NAME": "root", "ADMIN_PASSWORD": PASSWORD}
    with open(f"server-{port}.log", "w") as log:
        return subprocess.Popen([os.environ["PROGRAM"]], env=os.environ | settings, stderr=log)


@contextlib.contextmanager
def running(copies):
    """Runs that many copies of the server on the script's database."""
    servers = [start(port) for port in PORTS[:copies]]
    try:
        for copy in range(copies):
            wait_until_up(copy)
        yield
    finally:
        for server in servers:
            server.terminate()
            server.wait()


def log_in_admin():
    return call(0, None, "POST", "/login", {"name": "root", "password": PASSWORD})["token"]


def add_agent(admin, name):
    workstation = f"/workstations/{call(0, admin, 'POST', '/workstations', {'name': name}, 201)['id']}"
    call(1, admin, "PUT", f"{workstation}/ports/front", {"trust": "trusted"}, 204)
    return call(0, admin, "POST", f"{workstation}/keys", {"label": name, "password": PASSWORD}, 201)["key"]


def sql(statements):
    """Goes around the server to the script's database, and returns what psql prints."""
    command = ["psql", os.environ["DATABASE_URL"], "-XqAt", "-v", "ON_ERROR_STOP=1", "-c", statements]
    return subprocess.run(command, check=True, stdout=subprocess.PIPE, text=True).stdout.strip()


def rows_read(table="decision"):
    """A connection's counts are only complete once it has closed, so this waits for the server's."""
    others = """
        select count(*) from pg_stat_activity
        where datname = current_database() and backend_type = 'client backend' and pid <> pg_backend_pid()
        """
    while sql(others) != "0":
        time.sleep(0.02)
    return int(sql(f"""
        select seq_tup_read + (select sum(idx_tup_read) from pg_stat_user_indexes where relname = '{table}')
        from pg_stat_user_tables where relname = '{table}'
        """))
