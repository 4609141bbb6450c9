"""Runs the audit against a made-up directory and application on this machine.

    python3 demo/services.py PROGRAM [OPTION...]
"""
import contextlib
import datetime
import http.server
import json
import os
import secrets
import subprocess
import sys
import threading
import urllib.parse

SECRET = "placeholder+secret"
PAGES_PER_TOKEN = 2


@contextlib.contextmanager
def service(prefix, path, entries, page_size):
    """Serves one list and its token endpoint, and yields the settings that reach them."""
    pages_left = {}

    class Handler(http.server.BaseHTTPRequestHandler):
        def do_POST(self):
            form = urllib.parse.parse_qs(self.rfile.read(int(self.headers["Content-Length"])).decode())
            if self.path != "/token" or form.get("client_secret") != [SECRET]:
                return self.reply(401, {"error": "invalid_client"})
            token = secrets.token_hex(8)
            pages_left[f"Bearer {token}"] = PAGES_PER_TOKEN
            self.reply(200, {"access_token": token, "token_type": "Bearer", "expires_in": 60})

        def do_GET(self):
            url = urllib.parse.urlsplit(self.path)
            token = self.headers["Authorization"]
            if not pages_left.get(token):
                return self.reply(401, {"error": "invalid_token"})
            if url.path != f"/v1/{path}":
                return self.reply(404, {})
            pages_left[token] -= 1
            start = int(urllib.parse.parse_qs(url.query).get("cursor", ["0"])[0])
            end = start + page_size
            cursor = str(end) if end < len(entries) else None
            self.reply(200, {"items": entries[start:end], "next": cursor, "total": len(entries)})

        def reply(self, status, value):
            body = json.dumps(value).encode()
            self.send_response(status)
            self.send_header("Content-Length", str(len(body)))
            self.end_headers()
            self.wfile.write(body)

        def log_message(self, *_):
            pass

    with http.server.ThreadingHTTPServer(("127.0.0.1", 0), Handler) as server:
        threading.Thread(target=server.serve_forever, daemon=True).start()
        base = f"http://127.0.0.1:{server.server_port}"
        yield {
            f"{prefix}_URL": f"{base}/v1",
            f"{prefix}_TOKEN_URL": f"{base}/token",
            f"{prefix}_CLIENT_ID": "audit",
            f"{prefix}_CLIENT_SECRET": SECRET,
        }
        server.shutdown()


def run(command, people, accounts, page_size=3, **options):
    with service("DIRECTORY", "people", people, page_size) as directory:
        with service("APP", "accounts", accounts, page_size) as app:
            return subprocess.run(command, env={**os.environ, **directory, **app}, **options)


def ago(days):
    return None if days is None else str(datetime.date.today() - datetime.timedelta(days))


def person(number, name, emails, *jobs):
    """Each job is how many days ago it started and ended."""
    return {
        "id": f"{number}-{jobs[0][0]}",
        "employee_number": number,
        "name": name,
        "emails": [{"address": f"{email}@example.com"} for email in emails],
        "employments": [{"start": ago(start), "end": ago(end)} for start, end in jobs],
    }


def account(id, name, email, created, last_used, **more):
    return {
        "id": id,
        "name": name,
        "email": f"{email}@example.com",
        "created": ago(created),
        "last_used": ago(last_used),
        "monthly_cost": 12.5,
        **more,
    }


PEOPLE = [
    person("E1", "Ann Roy", ["ann.lee", "ann.roy"], (3000, None)),
    person("E2", "John Smith", ["jsmith"], (2500, 900)),
    person("E3", "Jane Smith", ["jsmith"], (400, None)),
    person("E4", "Zoë Park", ["zoe"], (2000, 1000)),
    person("E5", "Omar Diaz", ["omar"], (1500, None)),
    person("E6", "Li Wei", ["li"], (1800, 700)),
    person("E7", "Li Wei", ["li.wei"], (100, None)),
    person("E4", "Zoë Park", ["zoe.park"], (200, None)),
]

ACCOUNTS = [
    account("ann-old", "Ann Lee", "ann.lee", 2990, 600),
    account("ann", "Ann Roy", "ann.roy", 590, 2),
    account("john", "John Smith", "jsmith", 2490, 905),
    account("jane", "Jane Smith", "jsmith", 405, 3),
    account("zoe", "Zoë Park", "zoe", 1990, 4),
    account("omar", "Omar Diaz", "omar", 1490, 200, employee_number="E5"),
    account("li", "Li Wei", "li", 1790, 705),
    account("stranger", "Omar Diaz", "odiaz.consulting", 800, 500),
    account("backup", "Backups", "backup", 2400, 2, kind="robot", sponsor={"employee_number": "E2"}),
    account("deploy", "Deploys", "deploy", 300, 2, kind="robot", sponsor={"email": "omar@example.com"}),
    account("trial", "Trial", "trial", 2000, None, suspended=True, monthly_cost=0),
]

if __name__ == "__main__":
    if len(sys.argv) < 2:
        sys.exit(__doc__)
    sys.exit(run(sys.argv[1:], PEOPLE, ACCOUNTS).returncode)
