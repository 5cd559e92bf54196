#!/usr/bin/env python3
# Runs the built tool over real sockets, against one small server that stands in for two huge
# collections. It needs the program's path in PROGRAM and a free port in PORT.
import contextlib
import hashlib
import http.server
import json
import os
import pathlib
import resource
import subprocess
import threading
import urllib.parse

CLEVELAND_SIZE = 1_000_000  # in each category
TYPES = ["Drawing", "Painting", "Print"]
calls = {"cleveland": 0, "chicago": 0, "images": 0}
chicago_ids = range(0)
image_size = 20_000


def cleveland_results(query):
    year = int(query["created_after"]) + 1
    base = (year * len(TYPES) + TYPES.index(query["type"])) * CLEVELAND_SIZE
    positions = range(CLEVELAND_SIZE)[int(query["skip"]):][:int(query["limit"])]
    return {"info": {"total": CLEVELAND_SIZE}, "data": [{
        "id": base + at,
        "share_license_status": "Other" if at % 10 == 0 else "CC0",
        "title": f"Study {base + at}",
        "creators": [{"description": "Ada Quill (Dutch)"}],
        "creation_date_earliest": year,
        "images": {"web": {"url": f"https://openaccess-cdn.clevelandart.org/{base + at}.jpg"}},
    } for at in positions]}


def chicago_results(params):
    assert params["from"] + params["size"] <= 1000
    ids = chicago_ids
    for condition in params["query"]["bool"]["filter"]:
        if bounds := condition.get("range", {}).get("id"):
            ids = range(max(ids.start, bounds["gte"]), min(ids.stop, bounds["lte"] + 1))
    if params["sort"] == [{"id": "desc"}]:
        ids = ids[::-1]
    return {"pagination": {"total": len(ids)}, "data": [
        {"id": id, "is_public_domain": True, "date_start": 1500, "image_id": f"chicago{id}"}
        for id in ids[params["from"]:][:params["size"]]
    ]}


class Museums(http.server.BaseHTTPRequestHandler):
    protocol_version = "HTTP/1.1"
    disable_nagle_algorithm = True

    def do_GET(self):
        address = urllib.parse.urlsplit(self.path)
        query = dict(urllib.parse.parse_qsl(address.query))
        service = address.path.split("/")[1]
        calls[service] += 1
        if service == "cleveland":
            body = json.dumps(cleveland_results(query)).encode()
        elif service == "chicago":
            body = json.dumps(chicago_results(json.loads(query["params"]))).encode()
        else:
            body = b"\xff\xd8\xff\xda\0\2" + address.path.encode().ljust(image_size - 8) + b"\xff\xd9"
        self.send_response(200)
        self.send_header("Content-Length", str(len(body)))
        self.end_headers()
        with contextlib.suppress(ConnectionError):  # The tool hangs up on a huge image.
            self.wfile.write(body)

    def log_message(self, *_):
        pass


server = http.server.ThreadingHTTPServer(("127.0.0.1", int(os.environ["PORT"])), Museums)
threading.Thread(target=server.serve_forever, daemon=True).start()
url = f"http://127.0.0.1:{server.server_port}"
settings = {
    "CLEVELAND_URL": f"{url}/cleveland",
    "CLEVELAND_IMAGES_URL": f"{url}/images",
    "CHICAGO_URL": f"{url}/chicago",
    "CHICAGO_IMAGES_URL": f"{url}/images",
}


def run(out, *options, seed=42):
    command = [os.environ["PROGRAM"], "class.txt", out, "--seed", str(seed), *options]
    return subprocess.run(command, env={**os.environ, **settings}, capture_output=True, text=True)


def draw(students, out, *options):
    """Returns the hash of each file that the draw saved."""
    pathlib.Path("class.txt").write_text("".join(f"Student {n}\n" for n in range(students)))
    finished = run(out, *options)
    assert finished.returncode == 0, finished.stderr
    assert os.listdir(out) == ["draw-42"]
    folder = pathlib.Path(out, "draw-42")
    return {
        path.relative_to(folder): hashlib.sha256(path.read_bytes()).digest()
        for path in folder.rglob("*") if path.is_file()
    }


# A whole school draws in the usual nine categories.
files = draw(300, "school")
images = [path for path in files if path.suffix == ".jpg"]
assert len({files[path] for path in images}) == len(images) == calls["images"] == 300 * 9
assert len(files) == len(images) + 300 + 2
assert not any(path.stem.endswith("0") for path in images), "a work has unclear terms"
assert calls["cleveland"] < 1.2 * len(images), calls

# A small class draws from both museums, twice. It stays under Chicago's 60 calls a minute.
chicago_ids = range(1, 1_000_001)
one_category = ["--period", "1400..1599", "--medium", "print"]
files = draw(6, "first", *one_category)
assert {path.stem.split("-")[0] for path in files if path.suffix == ".jpg"} == {"cleveland", "chicago"}
assert draw(6, "second", *one_category) == files

# The largest image is dealt. One byte more stops the draw, in a teacher's words.
chicago_ids = range(0)
image_size = 16 << 20
[work] = [path.stem for path in draw(1, "largest", *one_category) if path.suffix == ".jpg"]
image_size += 1
stopped = run("huge", *one_category)
assert stopped.returncode == 3 and os.listdir("huge") == []
assert stopped.stderr.splitlines()[2:] == [
    f"fairdraw: The Cleveland Museum of Art: the image of work {work.split('-')[1]}: it's too large"
    f" (the limit is 16 MB). Try again, and add --skip {work} if it keeps failing."
], stopped.stderr

# A class of 30 draws for a year. The seeds repeat, so the later weeks begin with works that were
# dealt before.
image_size = 100
pathlib.Path("class.txt").write_text("".join(f"Student {n}\n" for n in range(30)))
weeks = []
for week in range(40):
    seed = 42 + week % 20
    finished = run(f"year/{week}", *weeks[-1:], seed=seed)
    assert finished.returncode == 0, finished.stderr
    weeks.append(f"--after=year/{week}/draw-{seed}")
dealt = {path.name for path in pathlib.Path("year").rglob("*.jpg")}
assert len(dealt) == 40 * 30 * 9


def timed_draw(out, *options):
    """Counts the tool's own processor time, which a busy machine changes least."""
    start = resource.getrusage(resource.RUSAGE_CHILDREN).ru_utime
    files = draw(30, out, *options)
    return files, resource.getrusage(resource.RUSAGE_CHILDREN).ru_utime - start


_, alone = timed_draw("alone")
files, after_last = timed_draw("after-last", weeks[-1])
same_files, after_all = timed_draw("after-all", *reversed(weeks))
print(f"alone {alone:.2f} s, after the last week {after_last:.2f} s, after all 40 {after_all:.2f} s")
assert files == same_files and not dealt & {path.name for path in files}
assert after_last - alone < 1


def alias(student, seed):
    digest = hashlib.sha256(f"fairdraw student\n{seed}\n{student.lower()}".encode()).digest()
    return str(int.from_bytes(digest[:8], "big"))


# Whoever has the class list can put the names back, as README.md warns. That gives the year as the
# tool used to save it, and following it gives the same files, with a history that names nobody.
year = json.loads(pathlib.Path(f"year/{week}/draw-{seed}/history.json").read_text())
del year["stet_version"]
for past in [year["draw"], *year["followed"]]:
    names = {alias(f"Student {n}", past["seed"]): f"Student {n}" for n in range(30)}
    for given in past["works"]:
        given["student"] = names[given.pop("alias")]
os.mkdir("named")
pathlib.Path("named/history.json").write_text(json.dumps(year))
same_files, after_named = timed_draw("after-named", "--after=named")
assert files == same_files == draw(30, "after-both", "--after=named", weeks[-1])
assert "student" not in pathlib.Path("after-named/draw-42/history.json").read_text().lower()
assert after_named - alone < 1
