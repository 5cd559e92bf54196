#!/usr/bin/env python3
# Draws 100 prints from an image host that answers every other call with a 503. A simulated clock
# doesn't shorten the waits between tries as a real one does, so this takes over a minute of real
# time. It needs the built program's path in PROGRAM.
import collections
import http.server
import json
import os
import pathlib
import subprocess
import tempfile
import threading
import urllib.parse

PRINTS = [{
    "id": id,
    "share_license_status": "CC0",
    "creation_date_earliest": 1500,
    "images": {"web": {"url": f"https://openaccess-cdn.clevelandart.org/{id}.jpg"}},
} for id in range(1, 101)]
tries = collections.Counter()


class Museums(http.server.BaseHTTPRequestHandler):
    def do_GET(self):
        address = urllib.parse.urlsplit(self.path)
        query = dict(urllib.parse.parse_qsl(address.query))
        status = 200
        if address.path == "/artworks/":
            page = PRINTS[int(query["skip"]):][:int(query["limit"])]
            body = json.dumps({"info": {"total": len(PRINTS)}, "data": page}).encode()
        elif address.path == "/artworks/search":
            body = b'{"pagination": {"total": 0}, "data": []}'
        else:
            tries[address.path] += 1
            body = b"\xff\xd8\xff\xda\0\2" + address.path.encode() + b"\xff\xd9"
            if sum(tries.values()) % 2 == 1:
                status, body = 503, b""
        self.send_response(status)
        self.send_header("Content-Length", str(len(body)))
        self.end_headers()
        self.wfile.write(body)

    def log_message(self, *_):
        pass


server = http.server.ThreadingHTTPServer(("127.0.0.1", 0), Museums)
threading.Thread(target=server.serve_forever, daemon=True).start()
for name in ["CLEVELAND_URL", "CLEVELAND_IMAGES_URL", "CHICAGO_URL", "CHICAGO_IMAGES_URL"]:
    os.environ[name] = f"http://127.0.0.1:{server.server_port}"

with tempfile.TemporaryDirectory() as folder:
    pathlib.Path(folder, "class.txt").write_text("Ann\nBo\n")
    arguments = "class.txt sets --seed 1 --each 50 --period 1400..1599 --medium print".split()
    command = [os.path.abspath(os.environ["PROGRAM"]), *arguments]
    finished = subprocess.run(command, cwd=folder, capture_output=True, text=True, timeout=300)

assert finished.returncode == 0, finished.stderr
assert list(tries.values()) == [2] * 100, tries
