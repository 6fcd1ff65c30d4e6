"""What the scripts in this folder share. It has no #! line, so it isn't run as a test."""
import contextlib
import glob
import json
import os
import random
import shutil
import signal
import stat
import subprocess
import threading
import time


def wait_until(what, condition, seconds=40):
    deadline = time.monotonic() + seconds
    while not condition():
        assert time.monotonic() < deadline, f"gave up waiting for {what}"
        time.sleep(0.02)


def write(path, text="x"):
    with open(path, "a") as file:
        file.write(text)


def numbered(parent, count):
    return [f"{parent}/{number}" for number in range(count)]


def files_in(folders):
    """Returns the path of a file f in each folder."""
    return [f"{folder}/f" for folder in folders]


def make_files(paths):
    """Makes empty files, and any folders above them that are missing."""
    for path in paths:
        os.makedirs(os.path.dirname(path), exist_ok=True)
        write(path, "")


def listing(top):
    """Returns each path below top, with the time when it last changed, or 0 for a folder."""
    found = {}
    for folder, folders, files in os.walk(top):
        for name in folders + files:
            path = os.path.join(folder, name)
            status = os.lstat(path)
            found[os.path.relpath(path, top)] = 0 if stat.S_ISDIR(status.st_mode) else status.st_ctime_ns
    return found


class FollowedRun:
    """The running program, and a reader that notes when it last heard of each path."""

    def __init__(self, top, watches, *options):
        self.top, self.allowance = top, watches
        self.known = listing(top)
        self.changes, self.reports, self.faults = [], [], []
        arguments = [top, "--watches", str(watches), "--report-every", "200ms", *options]
        self.process = subprocess.Popen([os.environ["PROGRAM"], *arguments], stdout=subprocess.PIPE)

    def __enter__(self):
        assert json.loads(self.process.stdout.readline())["event"] == "ready"
        self.reader = threading.Thread(target=self.read)
        self.reader.start()
        return self

    def __exit__(self, *_):
        self.process.kill()
        self.process.wait()
        self.reader.join()
        assert not self.faults, self.faults[:10]

    def read(self):
        for line in map(json.loads, self.process.stdout):
            event, path = line["event"], line.get("path")
            if event == "delays":
                self.reports.append(line)
            if event in ("delays", "caught_up"):
                continue
            if event == "unreadable" or (path in self.known) == (event == "created"):
                self.faults.append(line)
            if event == "removed":
                self.known.pop(path, None)
            else:
                self.known[path] = time.time_ns()
            self.changes.append((event, path))

    def watched_inodes(self):
        """Asks the kernel what the program is watching."""
        inodes = []
        for path in glob.glob(f"/proc/{self.process.pid}/fdinfo/*"):
            with contextlib.suppress(OSError), open(path) as file:
                inodes += [int(line.split()[2][4:], 16) for line in file if "inotify wd" in line]
        assert len(inodes) <= self.allowance, inodes
        return inodes

    def is_watching(self, folder):
        return os.stat(folder).st_ino in self.watched_inodes()

    def is_watching_all(self, folders):
        return {os.stat(folder).st_ino for folder in folders} <= set(self.watched_inodes())

    def work_until_watched(self, folder, seconds=40, work=None):
        """Keeps writing to the folder's file f, or else calling `work`, until it has a watch."""

        def is_watched_after_work():
            if work:
                work()
            else:
                write(f"{folder}/f")
            return self.is_watching(folder)

        wait_until(f"a watch on {folder}", is_watched_after_work, seconds)

    def expect_told_soon(self, folder):
        """Where a round takes far longer than this waits, only a watch can pass."""
        path = f"{folder}/{time.time_ns()}"
        os.symlink("target", path)
        wait_until(path, lambda: ("created", os.path.relpath(path, self.top)) in self.changes, 5)

    def catch_up(self):
        actual = listing(self.top)

        def knows_all():
            known = dict(self.known)
            return known.keys() == actual.keys() and all(known[p] >= actual[p] for p in actual)

        wait_until("a line after each path's last change", knows_all)


class NumberedRun:
    """A run with --state. Its whole lines are noted by number in `heard`, which runs may share."""

    def __init__(self, heard, *options, top="t", state="s", **settings):
        command = [os.environ["PROGRAM"], top, "--state", state, *options]
        pipe = subprocess.PIPE
        self.process = subprocess.Popen(command, stdout=pipe, stderr=pipe, **settings)
        self.heard, self.lines = heard, []

    def __enter__(self):
        return self

    def __exit__(self, *_):
        self.process.kill()
        self.process.communicate()

    def read(self):
        """Returns the next line, or None at the end. A line that's cut off is dropped."""
        text = self.process.stdout.readline()
        if not text.endswith(b"\n"):
            return None
        line = json.loads(text)
        if line["event"] in ["created", "modified", "removed"]:
            if line["seq"] > len(self.heard):
                self.heard.append(line)
            assert self.heard[line["seq"] - 1] == line
        if line["event"] != "delays":
            self.lines.append(line)
        return line

    def read_until(self, event):
        while (line := self.read())["event"] != event:
            pass
        return line

    def end(self, by=None):
        if by:
            self.process.send_signal(by)
        while self.read():
            pass
        return self.process.wait(20)


@contextlib.contextmanager
def held_still(process):
    process.send_signal(signal.SIGSTOP)
    os.waitpid(process.pid, os.WUNTRACED)
    yield
    process.send_signal(signal.SIGCONT)


@contextlib.contextmanager
def overflow_queue(run, folder):
    """Holds the program still, and makes more files in a watched folder than the kernel's queue has
    room for. Yields how many. The kernel then drops the events of whatever the block does."""
    with open("/proc/sys/fs/inotify/max_queued_events") as file:
        count = min(int(file.read()), 100_000) + 100
    with held_still(run.process):
        for path in numbered(folder, count):
            write(path, "")
        yield count


def churn_step(top, rng):
    """Tries one random change below top. There are few places, so that the changes often meet."""

    def place():
        return os.path.join(top, *rng.choices("abcd", k=rng.randint(1, 4)))

    steps = [
        lambda: os.makedirs(place()),
        lambda: write(place() + ".txt"),
        lambda: write(place() + ".txt"),
        lambda: os.remove(place() + ".txt"),
        lambda: os.rename(place(), place()),
        lambda: rng.random() < 0.2 and shutil.rmtree(place()),
    ]
    with contextlib.suppress(OSError):
        rng.choice(steps)()


def check_churn(*options):
    """Checks that a reader keeps up with random changes, and that the watches stay within bounds."""
    os.mkdir("churn")
    rng = random.Random(1)
    with FollowedRun("churn", 8, "--half-life", "50ms", *options) as run:
        for _ in range(5):
            for _ in range(1500):
                churn_step("churn", rng)
                run.watched_inodes()
                time.sleep(0.0005)
            run.catch_up()
