#!/usr/bin/env python3
"""Tries --pin in the built program, $PROGRAM, against the real kernel. It runs in an empty folder."""
import os
import time

from helpers import FollowedRun, check_churn, files_in, make_files, numbered, overflow_queue, wait_until


def test_queue_overflow():
    work = numbered("flood/work", 50)
    make_files(files_in(work + numbered("flood/cold", 2000)))
    time.sleep(0.05)
    make_files(["flood/loud/f"])
    with FollowedRun("flood", 52, "--pin", "work", "--polls", "20") as run:
        wait_until("the last watch", lambda: run.is_watching("flood/loud"))
        with overflow_queue(run, "flood/loud") as count:
            os.symlink("target", "flood/work/7/dropped")
            seen = len(run.reports)

        # Events are dropped until the queue has been read, and only a scan can find this one.
        wait_until("the flood's end", lambda: ("created", f"loud/{count - 1}") in run.changes)
        for folder in work[::7]:
            run.expect_told_soon(folder)
        wait_until("what was dropped", lambda: ("created", "work/7/dropped") in run.changes)
        for report in run.reports[seen:]:
            assert [area["watched"] for area in report["areas"] if area["area"] == "work"] == [51]
        run.catch_up()


def test_moved_in_with_a_watch():
    make_files(files_in(["moves/work", "moves/away"] + numbered("moves/cold", 2000)))
    time.sleep(0.05)
    make_files(["moves/away/inner/f"])
    with FollowedRun("moves", 5, "--pin", "work", "--polls", "20") as run:
        wait_until("the watch", lambda: run.is_watching("moves/away/inner"))
        assert not run.is_watching("moves/away")
        os.rename("moves/away", "moves/work/here")
        wait_until("the move", lambda: ("created", "work/here/inner/f") in run.changes, 5)
        run.expect_told_soon("moves/work/here/inner")


def test_large_tree():
    folders = [f"large/{a}/{b}" for a in range(200) for b in range(500)]
    make_files(files_in(folders))
    work = folders[:500]
    with FollowedRun("large", 1000, "--pin", "0") as run:
        assert run.is_watching_all(work)
        for folder in work[::50]:
            run.expect_told_soon(folder)
        os.makedirs("large/0/new/inner")
        wait_until("the new folder", lambda: ("created", "0/new/inner") in run.changes, 5)
        run.expect_told_soon("large/0/new/inner")

    # There are far more pinned folders than watches.
    with FollowedRun("large", 1000, "--pin", ".", "--polls", "20000", "--half-life", "1s") as run:
        idle = next(folder for folder in work if not run.is_watching(folder))
        run.work_until_watched(idle, 90)
        run.catch_up()


if __name__ == "__main__":
    check_churn("--pin", "a", "--pin", "b/c")
    test_queue_overflow()
    test_moved_in_with_a_watch()
    test_large_tree()
