#!/usr/bin/env python3
"""Tries moves, installs and replaced folders in the built program, $PROGRAM, against the real kernel.
It runs in an empty folder."""
import ctypes
import os
import shutil
import time

from helpers import FollowedRun, files_in, make_files, numbered, wait_until, write


def area_of(report, name):
    return next((area for area in report["areas"] if area["area"] == name), None)


def test_moved_with_its_watch():
    make_files(files_in(numbered("moved/cold", 2000)))
    time.sleep(0.05)
    make_files(files_in(["moved/new", "moved/old/pkg/src"]))
    with FollowedRun("moved", 10, "--polls", "50", "--half-life", "10ms") as run:
        wait_until("the watches", lambda: run.is_watching_all(["moved/new", "moved/old/pkg/src"]))
        os.rename("moved/old/pkg", "moved/new/pkg")
        wait_until("the move", lambda: len(run.changes) == 6, 10)
        for _ in range(3):
            run.expect_told_soon("moved/new/pkg/src")
        assert run.is_watching("moved/new/pkg/src")


def test_install_in_a_pin():
    sources = numbered("install/app/src", 5)
    make_files(files_in(sources + numbered("install/cold", 500)))
    with FollowedRun("install", 10, "--pin", "app", "--polls", "100", "--half-life", "100ms") as run:
        time.sleep(1)
        installed = numbered("install/app/deps", 30)
        make_files(files_in(installed))
        run.catch_up()
        assert len(run.changes) == 61
        assert run.is_watching_all(sources + ["install/app", "install/app/src"])
        run.work_until_watched(next(f for f in installed if not run.is_watching(f)), 20)


def test_replaced_above(top, watches, *options):
    make_files([f"{top}/app/data/f"])
    with FollowedRun(top, watches, *options) as run:
        time.sleep(0.4)
        os.rename(f"{top}/app", f"{top}.was")
        os.mkdir(f"{top}/app")
        os.rename(f"{top}.was/data", f"{top}/app/data")
        write(f"{top}/app/data/new", "")
        run.catch_up()
        time.sleep(1.5)
        assert run.changes[:3] == [("removed", path) for path in ["app/data/f", "app/data", "app"]]
        assert run.changes[3:5] == [("created", "app"), ("created", "app/data")]
        assert sorted(run.changes[5:]) == [("created", "app/data/f"), ("created", "app/data/new")]


def test_replaced_in_use():
    make_files(files_in(["in_use/work/a"] + numbered("in_use/cold", 500)))
    with FollowedRun("in_use", 10, "--pin", "work", "--polls", "20") as run:
        wait_until("a report", lambda: run.reports)
        assert area_of(run.reports[-1], "work")["worst_delay_ms"] < 1000
        handle = os.open("in_use/work", os.O_RDONLY)
        shutil.rmtree("in_use/work/a")
        run.catch_up()

        # The removal comes long before the top's turn. A check may fall between it and the creation.
        os.rmdir("in_use/work")
        make_files(["in_use/work/f"])
        wait_until("the removal", lambda: ("removed", "work") in run.changes, 5)
        run.catch_up()
        assert run.changes[2:] == [("removed", "work"), ("created", "work"), ("created", "work/f")]
        os.close(handle)


def test_swapped_and_back(top, *options):
    libc = ctypes.CDLL(None)
    at_cwd, exchange = -100, 2

    def swap():
        assert libc.renameat2(at_cwd, f"{top}/a".encode(), at_cwd, f"{top}.other".encode(), exchange) == 0

    folders = numbered(f"{top}/a", 200)
    for folder in folders + numbered(f"{top}.other", 200):
        os.makedirs(folder)
    with FollowedRun(top, 1000, *options) as run:
        for _ in range(300):
            swap()
            back_at = time.perf_counter() + 30e-6
            while time.perf_counter() < back_at:
                pass
            swap()
            time.sleep(0.0005)

        # A wrong watch would last far longer than this waits.
        wait_until("the right watches", lambda: run.is_watching_all(folders), 20)
        for folder in folders:
            write(f"{folder}/f", "")
        run.catch_up()


if __name__ == "__main__":
    test_moved_with_its_watch()
    test_install_in_a_pin()
    test_replaced_above("polled", 0)
    test_replaced_above("pinned", 1, "--pin", "app/data")
    test_replaced_above("saved", 0, "--state", "state")
    test_replaced_in_use()
    for number in range(10):
        test_swapped_and_back(f"swap{number}", *["--pin", "a"] * (number % 2))
