#!/usr/bin/env python3
"""Tries the built program, $PROGRAM, against the real kernel. It runs in an empty folder."""
import ctypes
import math
import os
import random
import shutil
import struct
import time

from helpers import (
    FollowedRun, check_churn, files_in, held_still, make_files, numbered, overflow_queue,
    wait_until, write,
)


def test_watches_follow_the_work():
    folders = numbered("follow", 20)
    for folder in folders:
        os.makedirs(folder)
    with FollowedRun("follow", 1, "--half-life", "200ms") as run:
        made = []
        for folder in folders[:4]:
            # Each file appears whole, so it has exactly one line, whoever sees it first.
            def make_link():
                made.append(f"{folder}/{len(made)}")
                os.symlink("target", made[-1])

            run.work_until_watched(folder, work=make_link)
        run.catch_up()
        time.sleep(2.5)
        assert sorted(run.changes) == sorted(("created", p[len("follow/"):]) for p in made)


def test_queue_overflow():
    os.makedirs("flood/loud")
    os.makedirs("flood/quiet")
    with FollowedRun("flood", 3) as run:
        wait_until("the watches", lambda: len(run.watched_inodes()) == 3)

        # The kernel drops these events, the end of a watch among them.
        with overflow_queue(run, "flood/loud") as count:
            os.rmdir("flood/quiet")
            os.mkdir("flood/quiet")
        run.catch_up()
        wait_until("a watch on the new folder", lambda: run.is_watching("flood/quiet"))
        write("flood/quiet/late")
        run.catch_up()
        assert sum(path.startswith("loud/") for _, path in run.changes) == count


def test_delay_after_a_stall():
    os.makedirs("stall/a")
    with FollowedRun("stall", 2, "--settle", "500ms") as run:
        wait_until("the watches", lambda: run.reports and run.reports[-1]["watches"] == 2)
        with held_still(run.process):
            os.symlink("target", "stall/a/late")
            time.sleep(3)
        run.catch_up()
        assert max(report["areas"][1]["worst_delay_ms"] for report in run.reports) >= 3000


def test_top_goes_unheard():
    """The kernel tells the top's watch of none of these."""

    def check(top, take_away):
        with FollowedRun(top, 1) as run:
            wait_until("the watch", lambda: run.reports and run.reports[-1]["watches"] == 1)
            take_away()
            assert run.process.wait(20) == 1
            run.reader.join()
            assert run.known == {}

    make_files(files_in(["above/top", "release1", "release2"]))
    check("above/top", lambda: os.rename("above", "away"))

    os.symlink("release1", "current")
    os.symlink("release2", "next")
    check("current", lambda: os.rename("next", "current"))

    # A folder's watch outlives its removal for as long as anybody is working in it.
    home = os.getcwd()
    for top in [f"{home}/in_use", "."]:
        os.mkdir("in_use")
        os.chdir("in_use")
        check(top, lambda: os.rmdir(f"{home}/in_use"))
        os.chdir(home)


def record_listings(folders, count, meanwhile):
    """Has the kernel tell which of these folders are listed, and returns the next ones in order."""
    libc = ctypes.CDLL(None)
    in_access, listed = 1, []
    with open(libc.inotify_init1(os.O_NONBLOCK), "rb") as events:
        by_id = {libc.inotify_add_watch(events.fileno(), f.encode(), in_access): f for f in folders}
        assert -1 not in by_id
        events.read()

        # No event has a name, since no file is read. One listing may take several reads.
        def has_enough():
            meanwhile()
            for event in struct.iter_unpack("iIII", events.read() or b""):
                if listed[-1:] != [by_id[event[0]]]:
                    listed.append(by_id[event[0]])
            return len(listed) >= count

        wait_until(f"{count} listings", has_enough)
    return listed


def test_listings():
    folders = numbered("paced", 50)
    for folder in folders:
        os.makedirs(folder)
    with FollowedRun("paced", 0, "--polls", "40"):
        began = time.monotonic()
        listed = record_listings(folders, 150, lambda: write(f"{random.choice(folders[:5])}/file"))
        assert len(listed) <= 40 * math.ceil(time.monotonic() - began)

    # Between two listings of a folder, each of the others has exactly one, busy or not.
    assert sorted(listed[:50]) == sorted(folders) and listed[50:] == listed[:-50]


def test_large_tree():
    folders = [f"large/{a}/{b}/{c}" for a in range(5) for b in range(100) for c in range(100)]
    make_files(files_in(folders))
    with FollowedRun("large", 500, "--polls", "20000") as run:
        edited = random.Random(2).sample(folders, 2000)
        for folder in edited:
            os.utime(f"{folder}/f")
        run.catch_up()
        wait_until("a third round", lambda: run.reports and run.reports[-1]["round"] >= 3, 90)
        assert sorted(run.changes) == sorted(("modified", f"{f[len('large/'):]}/f") for f in edited)
        assert len(run.watched_inodes()) > 0 and run.reports[-1]["watches"] == 500
        areas = run.reports[-1]["areas"]
        assert [area["watched"] + area["polled"] for area in areas] == [1] + [10101] * 5


def test_odd_entries():
    os.mkdir("odd")
    with FollowedRun("odd", 100) as run:
        os.symlink(".", "odd/loop")
        os.mkfifo("odd/pipe")
        os.mkdir(b"odd/\xff\n")
        os.mkdir(b"odd/\xff\n/in")
        expected = ["loop", "pipe", "\U0010feff\n", "\U0010feff\n/in"]

        # The kernel takes no path this long, so the deepest folders can only be polled.
        folder, name = os.open("odd", os.O_RDONLY), "d" * 250
        for depth in range(1, 21):
            os.mkdir(name, dir_fd=folder)
            folder = os.open(name, os.O_RDONLY, dir_fd=folder)
            expected.append("/".join([name] * depth))
        wait_until("the deep folders", lambda: len(run.changes) >= len(expected))
        time.sleep(0.2)
        os.symlink("target", "last", dir_fd=folder)
        expected.append(expected[-1] + "/last")
        wait_until("the deepest entry", lambda: len(run.changes) >= len(expected))
        assert sorted(run.changes) == sorted(("created", path) for path in expected)

        shutil.rmtree("odd")
        assert run.process.wait(30) == 1
        run.reader.join()
        assert run.known == {}


if __name__ == "__main__":
    test_watches_follow_the_work()
    check_churn()
    test_queue_overflow()
    test_delay_after_a_stall()
    test_top_goes_unheard()
    test_listings()
    test_large_tree()
    test_odd_entries()
