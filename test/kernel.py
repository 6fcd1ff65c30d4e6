#!/usr/bin/env python3
"""Tries the built program, $PROGRAM, against the real kernel. It runs in an empty folder."""
import contextlib
import ctypes
import glob
import json
import math
import os
import random
import shutil
import signal
import stat
import struct
import subprocess
import threading
import time


def wait_until(what, condition, seconds=40):
    deadline = time.monotonic() + seconds
    while not condition():
        assert time.monotonic() < deadline, f"gave up waiting for {what}"
        time.sleep(0.02)


def write(path, text="x"):
    with open(path, "a") as file:
        file.write(text)


def listing(top):
    """Returns each path below top, with the time when it last changed, or 0 for a folder."""
    found = {}
    for folder, folders, files in os.walk(top):
        for name in folders + files:
            path = os.path.join(folder, name)
            status = os.lstat(path)
            found[os.path.relpath(path, top)] = 0 if stat.S_ISDIR(status.st_mode) else status.st_ctime_ns
    return found


class Run:
    """The running program, and a reader that notes when it last heard of each path."""

    def __init__(self, top, watches, *options):
        self.top, self.allowance = top, watches
        self.known = listing(top)
        self.changes, self.reports, self.faults = [], [], []
        arguments = [top, "--watches", str(watches), "--report-every", "200ms", *options]
        self.process = subprocess.Popen([os.environ["PROGRAM"], *arguments], stdout=subprocess.PIPE)

    def __enter__(self):
        assert json.loads(self.process.stdout.readline())["event"] == "ready"
        self.reader = threading.Thread(target=self.read)
        self.reader.start()
        return self

    def __exit__(self, *_):
        self.process.kill()
        self.process.wait()
        self.reader.join()
        assert not self.faults, self.faults[:10]

    def read(self):
        for line in map(json.loads, self.process.stdout):
            event, path = line["event"], line.get("path")
            if event == "delays":
                self.reports.append(line)
            if event in ("delays", "caught_up"):
                continue
            if event == "unreadable" or (path in self.known) == (event == "created"):
                self.faults.append(line)
            if event == "removed":
                self.known.pop(path, None)
            else:
                self.known[path] = time.time_ns()
            self.changes.append((event, path))

    def watched_inodes(self):
        """Asks the kernel what the program is watching."""
        inodes = []
        for path in glob.glob(f"/proc/{self.process.pid}/fdinfo/*"):
            with contextlib.suppress(OSError), open(path) as file:
                inodes += [int(line.split()[2][4:], 16) for line in file if "inotify wd" in line]
        assert len(inodes) <= self.allowance, inodes
        return inodes

    def is_watching(self, folder):
        return os.stat(folder).st_ino in self.watched_inodes()

    def catch_up(self):
        actual = listing(self.top)

        def knows_all():
            known = dict(self.known)
            return known.keys() == actual.keys() and all(known[p] >= actual[p] for p in actual)

        wait_until("a line after each path's last change", knows_all)


def test_watches_follow_the_work():
    folders = [f"follow/{number}" for number in range(20)]
    for folder in folders:
        os.makedirs(folder)
    with Run("follow", 1, "--half-life", "200ms") as run:
        made = []
        for folder in folders[:4]:
            # Each file appears whole, so it has exactly one line, whoever sees it first.
            def work():
                made.append(f"{folder}/{len(made)}")
                os.symlink("target", made[-1])
                return run.is_watching(folder)

            wait_until(f"a watch on {folder}", work)
        run.catch_up()
        time.sleep(2.5)
        assert sorted(run.changes) == sorted(("created", p[len("follow/"):]) for p in made)


def test_churn(*options):
    os.mkdir("churn")
    rng = random.Random(1)

    def place():
        return os.path.join("churn", *rng.choices("abcd", k=rng.randint(1, 4)))

    steps = [
        lambda: os.makedirs(place()),
        lambda: write(place() + ".txt"),
        lambda: write(place() + ".txt"),
        lambda: os.remove(place() + ".txt"),
        lambda: os.rename(place(), place()),
        lambda: rng.random() < 0.2 and shutil.rmtree(place()),
    ]
    with Run("churn", 8, "--half-life", "50ms", *options) as run:
        for _ in range(5):
            for _ in range(1500):
                with contextlib.suppress(OSError):
                    rng.choice(steps)()
                run.watched_inodes()
                time.sleep(0.0005)
            run.catch_up()


def test_queue_overflow():
    os.makedirs("flood/loud")
    os.makedirs("flood/quiet")
    with open("/proc/sys/fs/inotify/max_queued_events") as file:
        count = min(int(file.read()), 100_000) + 100
    with Run("flood", 3) as run:
        wait_until("the watches", lambda: len(run.watched_inodes()) == 3)
        run.process.send_signal(signal.SIGSTOP)
        for number in range(count):
            write(f"flood/loud/{number}", "")

        # The kernel drops these events, the end of a watch among them.
        os.rmdir("flood/quiet")
        os.mkdir("flood/quiet")
        run.process.send_signal(signal.SIGCONT)
        run.catch_up()
        wait_until("a watch on the new folder", lambda: run.is_watching("flood/quiet"))
        write("flood/quiet/late")
        run.catch_up()
        assert sum(path.startswith("loud/") for _, path in run.changes) == count


def test_delay_after_a_stall():
    os.makedirs("stall/a")
    with Run("stall", 2, "--settle", "500ms") as run:
        wait_until("the watches", lambda: run.reports and run.reports[-1]["watches"] == 2)
        run.process.send_signal(signal.SIGSTOP)
        os.waitpid(run.process.pid, os.WUNTRACED)
        os.symlink("target", "stall/a/late")
        time.sleep(3)
        run.process.send_signal(signal.SIGCONT)
        run.catch_up()
        assert max(report["areas"][1]["worst_delay_ms"] for report in run.reports) >= 3000


def test_top_goes_unheard():
    """The kernel tells the top's watch of none of these."""

    def check(top, take_away):
        with Run(top, 1) as run:
            wait_until("the watch", lambda: run.reports and run.reports[-1]["watches"] == 1)
            take_away()
            assert run.process.wait(20) == 1
            run.reader.join()
            assert run.known == {}

    for folder in ["above/top", "release1", "release2"]:
        os.makedirs(folder)
        write(f"{folder}/file")
    check("above/top", lambda: os.rename("above", "away"))

    os.symlink("release1", "current")
    os.symlink("release2", "next")
    check("current", lambda: os.rename("next", "current"))

    # A folder's watch outlives its removal for as long as anybody is working in it.
    home = os.getcwd()
    for top in [f"{home}/in_use", "."]:
        os.mkdir("in_use")
        os.chdir("in_use")
        check(top, lambda: os.rmdir(f"{home}/in_use"))
        os.chdir(home)


def record_listings(folders, count, meanwhile):
    """Has the kernel tell which of these folders are listed, and returns the next ones in order."""
    libc = ctypes.CDLL(None)
    in_access, listed = 1, []
    with open(libc.inotify_init1(os.O_NONBLOCK), "rb") as events:
        by_id = {libc.inotify_add_watch(events.fileno(), f.encode(), in_access): f for f in folders}
        assert -1 not in by_id
        events.read()

        # No event has a name, since no file is read. One listing may take several reads.
        def has_enough():
            meanwhile()
            for event in struct.iter_unpack("iIII", events.read() or b""):
                if listed[-1:] != [by_id[event[0]]]:
                    listed.append(by_id[event[0]])
            return len(listed) >= count

        wait_until(f"{count} listings", has_enough)
    return listed


def test_listings():
    folders = [f"paced/{number}" for number in range(50)]
    for folder in folders:
        os.makedirs(folder)
    with Run("paced", 0, "--polls", "40"):
        began = time.monotonic()
        listed = record_listings(folders, 150, lambda: write(f"{random.choice(folders[:5])}/file"))
        assert len(listed) <= 40 * math.ceil(time.monotonic() - began)

    # Between two listings of a folder, each of the others has exactly one, busy or not.
    assert sorted(listed[:50]) == sorted(folders) and listed[50:] == listed[:-50]


def test_large_tree():
    folders = [f"large/{a}/{b}/{c}" for a in range(5) for b in range(100) for c in range(100)]
    for folder in folders:
        os.makedirs(folder)
        write(f"{folder}/file", "")
    with Run("large", 500, "--polls", "20000") as run:
        edited = random.Random(2).sample(folders, 2000)
        for folder in edited:
            os.utime(f"{folder}/file")
        run.catch_up()
        wait_until("a third round", lambda: run.reports and run.reports[-1]["round"] >= 3, 90)
        assert sorted(run.changes) == sorted(("modified", f"{f[len('large/'):]}/file") for f in edited)
        assert len(run.watched_inodes()) > 0 and run.reports[-1]["watches"] == 500
        areas = run.reports[-1]["areas"]
        assert [area["watched"] + area["polled"] for area in areas] == [1] + [10101] * 5


def test_odd_entries():
    os.mkdir("odd")
    with Run("odd", 100) as run:
        os.symlink(".", "odd/loop")
        os.mkfifo("odd/pipe")
        os.mkdir(b"odd/\xff\n")
        os.mkdir(b"odd/\xff\n/in")
        expected = ["loop", "pipe", "\U0010feff\n", "\U0010feff\n/in"]

        # The kernel takes no path this long, so the deepest folders can only be polled.
        folder, name = os.open("odd", os.O_RDONLY), "d" * 250
        for depth in range(1, 21):
            os.mkdir(name, dir_fd=folder)
            folder = os.open(name, os.O_RDONLY, dir_fd=folder)
            expected.append("/".join([name] * depth))
        wait_until("the deep folders", lambda: len(run.changes) >= len(expected))
        time.sleep(0.2)
        os.symlink("target", "last", dir_fd=folder)
        expected.append(expected[-1] + "/last")
        wait_until("the deepest entry", lambda: len(run.changes) >= len(expected))
        assert sorted(run.changes) == sorted(("created", path) for path in expected)

        shutil.rmtree("odd")
        assert run.process.wait(30) == 1
        run.reader.join()
        assert run.known == {}


if __name__ == "__main__":
    test_watches_follow_the_work()
    test_churn()
    test_queue_overflow()
    test_delay_after_a_stall()
    test_top_goes_unheard()
    test_listings()
    test_large_tree()
    test_odd_entries()
