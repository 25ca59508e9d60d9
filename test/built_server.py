"""What the scripts share: starting the built server, and calling it as the planner Ann."""
import csv
import io
import json
import os
import subprocess
import time
import urllib.error
import urllib.request

headers = {"content-type": "application/json"}


class Server:
    """Runs the built server for the length of a `with` block, on the data in this folder."""

    def __enter__(self):
        self.start()
        return self

    def __exit__(self, *_):
        self.kill()

    def start(self):
        self.process = subprocess.Popen([os.environ["PROGRAM"]], stdout=subprocess.PIPE)
        assert self.process.stdout.readline(), "the server didn't start"

    def kill(self):
        self.process.kill()
        self.process.wait()

    def restart(self):
        self.kill()
        timed("restart", self.start)


def session(path, name):
    """Returns the header that makes a call this planner's, to pass as `extra`."""
    token = call("POST", path, {"name": name, "password": "a long password"})["token"]
    return {"authorization": f"Bearer {token}"}


def sign_in(path):
    headers.update(session(path, "ann"))


def send(method, path, body=None, extra={}):
    return send_bytes(method, path, None if body is None else json.dumps(body).encode(), extra)


def send_bytes(method, path, data, extra={}):
    request = urllib.request.Request(os.environ["URL"] + path, data, headers | extra, method=method)
    return urllib.request.urlopen(request, timeout=120)


def call(method, path, body=None, extra={}):
    return json.loads(send(method, path, body, extra).read() or "null")


def status_of(method, path, body=None, extra={}):
    try:
        return send(method, path, body, extra).status
    except urllib.error.HTTPError as refusal:
        return refusal.code


def path_of(summary):
    return "/runs/" + summary["id"]


def listed_runs():
    """Returns the path of each of Ann's runs, oldest first."""
    return [path_of(summary) for summary in call("GET", "/runs")["runs"]]


def new_run(network):
    return path_of(call("POST", "/runs", {"network": network})["run"])


def loaded_run(network, load):
    run = new_run(network)
    call("POST", run + "/load", load)
    return run


def replay_of(run, **changes):
    return path_of(call("POST", run + "/replays", changes)["run"])


def csv_rows(path):
    return csv.DictReader(io.StringIO(send("GET", path).read().decode("utf-8-sig")))


def await_finish(run):
    await_true(lambda: call("GET", run)["run"]["status"] == "finished")


def await_sizings(run, seconds=120):
    """Returns the run's sizings, once all of them have ended."""
    def listed():
        return call("GET", run + "/sizings")["sizings"]

    await_true(lambda: all(sizing["status"] != "searching" for sizing in listed()), seconds)
    return listed()


def await_true(condition, seconds=120):
    deadline = time.monotonic() + seconds
    while not condition():
        assert time.monotonic() < deadline, "it took too long"
        time.sleep(0.05)


def timed(label, work):
    began = time.monotonic()
    result = work()
    print(f"{label}: {time.monotonic() - began:.2f} s", flush=True)
    return result
