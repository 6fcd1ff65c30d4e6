#!/usr/bin/env python3
"""Tries --state in the built program, $PROGRAM, with real kills. It runs in an empty folder."""
import json
import os
import random
import resource
import shutil
import signal
import stat
import subprocess
import threading
import time

from helpers import NumberedRun, churn_step, held_still, listing, make_files, numbered, wait_until


def catch_up(heard, **settings):
    """Returns the lines of a run that's stopped as soon as it has caught up."""
    with NumberedRun(heard, **settings) as run:
        assert run.read_until("caught_up")["seq"] == len(heard)
        assert run.end(signal.SIGTERM) == -signal.SIGTERM
    return run.lines


def contents(folder):
    return {name: open(f"{folder}/{name}", "rb").read() for name in os.listdir(folder)}


def expect_refusal(reason, state="s", **settings):
    before = contents(state)
    with NumberedRun([], state=state, **settings) as run:
        assert run.process.wait(20) == 2 and run.process.stdout.read() == b""
        assert run.process.stderr.read().decode() == f"watchbudget: {reason}\n"
    assert contents(state) == before


def test_spellings_and_refusals():
    make_files(["t/a/f", "t/b/g"])
    with NumberedRun([]) as first:
        first.read_until("caught_up")
        expect_refusal("s: it's in use by another run")
        os.utime("t/a/f")
        assert first.read_until("modified")["seq"] == 1
        first.end(signal.SIGTERM)

    for settings in [dict(top="./t/"), dict(top=".", state="../s", cwd="t")]:
        assert catch_up(first.heard, **settings) == [
            {"event": "ready", "folders": 3, "entries": 4, "resumed": True},
            {"event": "caught_up", "seq": 1},
        ]

    expect_refusal("s: it belongs to another top folder", top="t/a")
    for name in os.listdir("s"):
        with open(f"s/{name}", "w") as file:
            file.write("junk")
    expect_refusal("s: the state is damaged")


def test_top_named_by_a_link():
    make_files(["one/f", "two/f"])
    os.symlink("one", "t")
    catch_up([], state="x/y/s")
    assert stat.S_IMODE(os.stat("x/y/s/watchbudget.state").st_mode) == 0o600

    os.remove("t")
    os.symlink("two", "t")
    expect_refusal("x/y/s: it belongs to another top folder", state="x/y/s")
    assert catch_up([], top="one", state="x/y/s") == [
        {"event": "ready", "folders": 1, "entries": 1, "resumed": True},
        {"event": "caught_up", "seq": 0},
    ]


def test_file_that_is_the_log_for_one_run():
    def catch_up_into(path):
        with open(path, "a") as output, open(path) as log:
            process = subprocess.Popen([os.environ["PROGRAM"], "t", "--state", "s"], stdout=output)

            def told():
                log.seek(0)
                return log.read()

            try:
                wait_until("caught_up", lambda: "caught_up" in told())
            finally:
                process.terminate()
            assert process.wait(20) == -signal.SIGTERM
            return [line for line in map(json.loads, told().splitlines()) if line["event"] != "delays"]

    make_files(["t/log"])
    assert catch_up_into("first") == [
        {"event": "ready", "folders": 1, "entries": 1, "resumed": False},
        {"event": "caught_up", "seq": 0},
    ]
    assert catch_up_into("t/log") == [
        {"event": "ready", "folders": 1, "entries": 0, "resumed": True},
        {"event": "removed", "path": "log", "kind": "file", "seq": 1},
        {"event": "caught_up", "seq": 1},
    ]
    assert catch_up_into("third") == [
        {"event": "ready", "folders": 1, "entries": 1, "resumed": True},
        {"event": "created", "path": "log", "kind": "file", "seq": 2},
        {"event": "caught_up", "seq": 2},
    ]


def test_state_in_the_tree():
    make_files(["t/a/f", "t/b/g"])
    with NumberedRun([], state="t/a/new/.state") as run:
        assert run.read()["entries"] == 5
        os.rename("t", "moved")
        assert run.end() == 1 and len(run.heard) == 5


def test_state_removed_with_the_top():
    make_files(["t/f"])
    with NumberedRun([], state="t/.state") as run:
        run.read_until("caught_up")
        with held_still(run.process):
            shutil.rmtree("t")
        assert run.end() == 3 and run.heard == []
        assert b"t/.state/watchbudget.state" in run.process.stderr.read()


def test_state_that_cannot_be_written():
    make_files(["t/a/f"])
    no_writes = (resource.RLIMIT_FSIZE, (0, 0))
    with NumberedRun([], preexec_fn=lambda: resource.setrlimit(*no_writes)) as run:
        assert run.end() == 2 and run.lines == [] and not os.path.exists("s")

    with NumberedRun([]) as run:
        run.read_until("caught_up")
        resource.prlimit(run.process.pid, *no_writes)
        os.utime("t/a/f")
        assert run.end() == 3 and run.heard == []
    assert catch_up([])[1] == {"event": "modified", "path": "a/f", "kind": "file", "seq": 1}


def test_kills_with_a_paused_reader():
    files = numbered("a", 50_000)
    make_files(f"t/{path}" for path in files)
    for is_killed_twice in [False, True]:
        heard = []
        with NumberedRun(heard) as run:
            run.read_until("caught_up")
            time.sleep(2)
            os.rename("t/a", "a")
            time.sleep(2)
            run.end(signal.SIGKILL)
        assert 0 < len(heard) < 50_000
        if is_killed_twice:
            with NumberedRun(heard) as run:
                for _ in range(1000):
                    run.read()
                run.end(signal.SIGKILL)
        catch_up(heard)
        assert all(line["event"] == "removed" for line in heard) and heard[-1]["path"] == "a"
        assert sorted(line["path"] for line in heard[:-1]) == sorted(files)
        os.rename("a", "t/a")
        shutil.rmtree("s")


def test_kills_in_churn():
    os.mkdir("t")
    heard, rng, done = [], random.Random(1), threading.Event()
    catch_up(heard)

    def churn():
        while not done.wait(0.0005):
            churn_step("t", rng)

    churner = threading.Thread(target=churn, daemon=True)
    churner.start()
    for number in range(100):
        with NumberedRun(heard, "--settle", "5ms") as run:
            time.sleep(0.002 * number)
            assert run.end(signal.SIGKILL) == -signal.SIGKILL
    done.set()
    churner.join()
    catch_up(heard)

    known = set()
    for line in heard:
        path = line["path"]
        assert (path in known) == (line["event"] != "created"), line
        assert "/" not in path or os.path.dirname(path) in known, line
        (known.remove if line["event"] == "removed" else known.add)(path)
    assert known == listing("t").keys()
    assert len(contents("s")) == 1 and len(catch_up(heard)) == 2


def test_large_tree():
    folders = [f"{a}/{b}" for a in range(100) for b in range(1000)]
    for folder in folders:
        os.makedirs(f"t/{folder}")
        for name in "xyz":
            os.mknod(f"t/{folder}/{name}")
    edited = [f"{folder}/x" for folder in random.Random(2).sample(folders, 300)]
    heard = []
    with NumberedRun(heard) as run:
        run.read_until("caught_up")
        for path in edited:
            os.utime(f"t/{path}")
        time.sleep(1)
        run.end(signal.SIGTERM)

    began = time.monotonic()
    ready = catch_up(heard)[0]
    assert time.monotonic() - began < 30
    assert ready == {"event": "ready", "folders": 100_101, "entries": 400_100, "resumed": True}
    assert sorted(line["path"] for line in heard) == sorted(edited)


if __name__ == "__main__":
    for test in [
        test_spellings_and_refusals,
        test_top_named_by_a_link,
        test_file_that_is_the_log_for_one_run,
        test_state_in_the_tree,
        test_state_removed_with_the_top,
        test_state_that_cannot_be_written,
        test_kills_with_a_paused_reader,
        test_kills_in_churn,
        test_large_tree,
    ]:
        os.mkdir(test.__name__)
        os.chdir(test.__name__)
        test()
        os.chdir("..")
