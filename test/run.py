#!/usr/bin/env python3
# Runs the built tool over real sockets, against one small server that stands in for two huge
# collections. It needs the program's path in PROGRAM and a free port in PORT.
import collections
import contextlib
import hashlib
import http.server
import json
import os
import pathlib
import resource
import subprocess
import threading
import urllib.parse

CLEVELAND_SIZE = 1_000_000  # in each category
TYPES = ["Drawing", "Painting", "Print"]
ONE_CATEGORY = ["--period", "1400..1599", "--medium", "print"]
PORT = int(os.environ["PORT"])
SETTINGS = {
    "CLEVELAND_URL": f"http://127.0.0.1:{PORT}/cleveland",
    "CLEVELAND_IMAGES_URL": f"http://127.0.0.1:{PORT}/images",
    "CHICAGO_URL": f"http://127.0.0.1:{PORT}/chicago",
    "CHICAGO_IMAGES_URL": f"http://127.0.0.1:{PORT}/images",
}


def cleveland_results(query):
    year = int(query["created_after"]) + 1
    base = (year * len(TYPES) + TYPES.index(query["type"])) * CLEVELAND_SIZE
    positions = range(CLEVELAND_SIZE)[int(query["skip"]):][:int(query["limit"])]
    return {"info": {"total": CLEVELAND_SIZE}, "data": [{
        "id": base + at,
        "share_license_status": "Other" if at % 10 == 0 else "CC0",
        "title": f"Study {base + at}",
        "creators": [{"description": "Ada Quill (Dutch)"}],
        "creation_date_earliest": year,
        "images": {"web": {"url": f"https://openaccess-cdn.clevelandart.org/{base + at}.jpg"}},
    } for at in positions]}


def chicago_results(params, ids):
    assert params["from"] + params["size"] <= 1000
    for condition in params["query"]["bool"]["filter"]:
        if bounds := condition.get("range", {}).get("id"):
            ids = range(max(ids.start, bounds["gte"]), min(ids.stop, bounds["lte"] + 1))
    if params["sort"] == [{"id": "desc"}]:
        ids = ids[::-1]
    return {"pagination": {"total": len(ids)}, "data": [
        {"id": id, "is_public_domain": True, "date_start": 1500, "image_id": f"chicago{id}"}
        for id in ids[params["from"]:][:params["size"]]
    ]}


class Museums(http.server.BaseHTTPRequestHandler):
    protocol_version = "HTTP/1.1"
    disable_nagle_algorithm = True

    def do_GET(self):
        address = urllib.parse.urlsplit(self.path)
        query = dict(urllib.parse.parse_qsl(address.query))
        service = address.path.split("/")[1]
        self.server.calls[service] += 1
        if service == "cleveland":
            body = json.dumps(cleveland_results(query)).encode()
        elif service == "chicago":
            params = json.loads(query["params"])
            body = json.dumps(chicago_results(params, self.server.chicago_ids)).encode()
        else:
            picture = address.path.encode().ljust(self.server.image_size - 8)
            body = b"\xff\xd8\xff\xda\0\2" + picture + b"\xff\xd9"
        self.send_response(200)
        self.send_header("Content-Length", str(len(body)))
        self.end_headers()
        with contextlib.suppress(ConnectionError):  # The tool hangs up on a huge image.
            self.wfile.write(body)

    def log_message(self, *_):
        pass


@contextlib.contextmanager
def museums(chicago_ids=range(0), image_size=20_000):
    """Serves both museums until the block ends, and gives the count of calls to each service."""
    with http.server.ThreadingHTTPServer(("127.0.0.1", PORT), Museums) as server:
        server.chicago_ids = chicago_ids
        server.image_size = image_size
        server.calls = collections.Counter()
        threading.Thread(target=server.serve_forever, args=[0.01], daemon=True).start()
        try:
            yield server.calls
        finally:
            server.shutdown()


def roster(students):
    return [f"Student {n}" for n in range(students)]


def run(students, out, *options, seed=42):
    pathlib.Path("class.txt").write_text("".join(f"{name}\n" for name in roster(students)))
    command = [os.environ["PROGRAM"], "class.txt", out, "--seed", str(seed), *options]
    return subprocess.run(command, env={**os.environ, **SETTINGS}, capture_output=True, text=True)


def draw(students, out, *options):
    """Returns the hash of each file that the draw saved."""
    finished = run(students, out, *options)
    assert finished.returncode == 0, finished.stderr
    assert os.listdir(out) == ["draw-42"]
    folder = pathlib.Path(out, "draw-42")
    return {
        path.relative_to(folder): hashlib.sha256(path.read_bytes()).digest()
        for path in folder.rglob("*") if path.is_file()
    }


def timed_draw(students, out, *options):
    """Counts the tool's own processor time, which a busy machine changes least."""
    start = resource.getrusage(resource.RUSAGE_CHILDREN).ru_utime
    files = draw(students, out, *options)
    return files, resource.getrusage(resource.RUSAGE_CHILDREN).ru_utime - start


def draw_a_year(students):
    """Returns the folders of 40 weekly draws, each of which follows the last.

    The seeds repeat, so the later weeks begin with works that were dealt before.
    """
    weeks = []
    with museums(image_size=100):
        for week in range(40):
            seed = 42 + week % 20
            finished = run(students, f"year/{week}", *after(weeks[-1:]), seed=seed)
            assert finished.returncode == 0, finished.stderr
            weeks.append(pathlib.Path(f"year/{week}/draw-{seed}"))
    return weeks


def after(folders):
    return [f"--after={folder}" for folder in folders]


def images_in(folders):
    return {path.name for folder in folders for path in folder.rglob("*.jpg")}


def alias(student, seed):
    digest = hashlib.sha256(f"fairdraw student\n{seed}\n{student.lower()}".encode()).digest()
    return str(int.from_bytes(digest[:8], "big"))


def with_names(history, students):
    """Returns a history in its named form. As README.md warns, that only takes the class list."""
    saved = json.loads(history)
    del saved["stet_version"]
    for past in [saved["draw"], *saved["followed"]]:
        names = {alias(name, past["seed"]): name for name in roster(students)}
        for given in past["works"]:
            given["student"] = names[given.pop("alias")]
    return json.dumps(saved)


def check_a_whole_school_draws_in_the_usual_nine_categories():
    with museums() as calls:
        files = draw(300, "school")
    images = [path for path in files if path.suffix == ".jpg"]
    assert len({files[path] for path in images}) == len(images) == calls["images"] == 300 * 9
    assert len(files) == len(images) + 300 + 2
    assert not any(path.stem.endswith("0") for path in images), "a work has unclear terms"
    assert calls["cleveland"] < 1.2 * len(images), calls


def check_a_draw_from_both_museums_repeats():
    # A class this small stays under Chicago's 60 calls a minute.
    with museums(chicago_ids=range(1, 1_000_001)):
        files = draw(6, "first", *ONE_CATEGORY)
        assert draw(6, "second", *ONE_CATEGORY) == files
    sources = {path.stem.split("-")[0] for path in files if path.suffix == ".jpg"}
    assert sources == {"cleveland", "chicago"}


def check_the_largest_image_is_dealt_and_one_byte_more_stops_the_draw():
    with museums(image_size=16 << 20):
        [work] = [path.stem for path in draw(1, "largest", *ONE_CATEGORY) if path.suffix == ".jpg"]
    with museums(image_size=(16 << 20) + 1):
        stopped = run(1, "huge", *ONE_CATEGORY)
    assert stopped.returncode == 3 and os.listdir("huge") == []
    assert stopped.stderr.splitlines()[2:] == [
        f"fairdraw: The Cleveland Museum of Art: the image of work {work.split('-')[1]}: it's too"
        f" large (the limit is 16 MB). Try again, and add --skip {work} if it keeps failing."
    ], stopped.stderr


def check_no_work_repeats_in_a_year(students, weeks):
    assert len(images_in(weeks)) == 40 * students * 9


def check_the_last_week_is_enough_and_adds_under_a_second(students, weeks):
    """Returns the next draw's files, and the seconds that a draw takes with no history."""
    with museums(image_size=100):
        _, alone = timed_draw(students, "alone")
        files, after_last = timed_draw(students, "after-last", *after(weeks[-1:]))
        same_files, after_all = timed_draw(students, "after-all", *after(reversed(weeks)))
    print(f"alone {alone:.2f} s, after the last {after_last:.2f} s, after all {after_all:.2f} s")
    assert files == same_files and not images_in(weeks) & {path.name for path in files}
    assert after_last - alone < 1
    return files, alone


def check_a_named_year_does_the_same(students, last_week, expected_files, alone):
    history = (last_week / "history.json").read_text()
    os.mkdir("named")
    pathlib.Path("named/history.json").write_text(with_names(history, students))
    with museums(image_size=100):
        files, after_named = timed_draw(students, "after-named", *after(["named"]))
        after_both = draw(students, "after-both", *after(["named", last_week]))
    assert files == after_both == expected_files
    assert "student" not in pathlib.Path("after-named/draw-42/history.json").read_text().lower()
    assert after_named - alone < 1


def main():
    check_a_whole_school_draws_in_the_usual_nine_categories()
    check_a_draw_from_both_museums_repeats()
    check_the_largest_image_is_dealt_and_one_byte_more_stops_the_draw()

    students = 30
    weeks = draw_a_year(students)
    check_no_work_repeats_in_a_year(students, weeks)
    files, seconds_alone = check_the_last_week_is_enough_and_adds_under_a_second(students, weeks)
    check_a_named_year_does_the_same(students, weeks[-1], files, seconds_alone)


main()
