#!/usr/bin/env python3
"""Tries --pin in the built program, $PROGRAM, against the real kernel. It runs in an empty folder."""
import os
import signal
import time

from kernel import Run, test_churn, wait_until, write


def make_folders(folders):
    for folder in folders:
        os.makedirs(folder)
        write(f"{folder}/f", "")


def is_watching_all(run, folders):
    return {os.stat(folder).st_ino for folder in folders} <= set(run.watched_inodes())


def expect_told_soon(run, folder):
    """A round takes far longer than this waits, so only a watch can pass."""
    path = f"{folder}/{time.time_ns()}"
    os.symlink("target", path)
    wait_until(path, lambda: ("created", os.path.relpath(path, run.top)) in run.changes, 5)


def test_queue_overflow():
    work = [f"flood/work/{number}" for number in range(50)]
    make_folders(work + [f"flood/cold/{number}" for number in range(2000)])
    time.sleep(0.05)
    make_folders(["flood/loud"])
    with open("/proc/sys/fs/inotify/max_queued_events") as file:
        count = min(int(file.read()), 100_000) + 100
    with Run("flood", 52, "--pin", "work", "--polls", "20") as run:
        wait_until("the last watch", lambda: run.is_watching("flood/loud"))
        run.process.send_signal(signal.SIGSTOP)
        for number in range(count):
            write(f"flood/loud/{number}", "")
        os.symlink("target", "flood/work/7/dropped")
        seen = len(run.reports)
        run.process.send_signal(signal.SIGCONT)

        # Events are dropped until the queue has been read, and only a scan can find this one.
        wait_until("the flood's end", lambda: ("created", f"loud/{count - 1}") in run.changes)
        for folder in work[::7]:
            expect_told_soon(run, folder)
        wait_until("what was dropped", lambda: ("created", "work/7/dropped") in run.changes)
        for report in run.reports[seen:]:
            assert [area["watched"] for area in report["areas"] if area["area"] == "work"] == [51]
        run.catch_up()


def test_moved_in_with_a_watch():
    make_folders(["moves/work", "moves/away"] + [f"moves/cold/{number}" for number in range(2000)])
    time.sleep(0.05)
    make_folders(["moves/away/inner"])
    with Run("moves", 5, "--pin", "work", "--polls", "20") as run:
        wait_until("the watch", lambda: run.is_watching("moves/away/inner"))
        assert not run.is_watching("moves/away")
        os.rename("moves/away", "moves/work/here")
        wait_until("the move", lambda: ("created", "work/here/inner/f") in run.changes, 5)
        expect_told_soon(run, "moves/work/here/inner")


def test_large_tree():
    folders = [f"large/{a}/{b}" for a in range(200) for b in range(500)]
    make_folders(folders)
    work = folders[:500]
    with Run("large", 1000, "--pin", "0") as run:
        assert is_watching_all(run, work)
        for folder in work[::50]:
            expect_told_soon(run, folder)
        os.makedirs("large/0/new/inner")
        wait_until("the new folder", lambda: ("created", "0/new/inner") in run.changes, 5)
        expect_told_soon(run, "large/0/new/inner")

    # There are far more pinned folders than watches.
    with Run("large", 1000, "--pin", ".", "--polls", "20000", "--half-life", "1s") as run:
        idle = next(folder for folder in work if not run.is_watching(folder))

        def work_there():
            write(f"{idle}/f")
            return run.is_watching(idle)

        wait_until("a watch on the busy folder", work_there, 90)
        run.catch_up()


if __name__ == "__main__":
    test_churn("--pin", "a", "--pin", "b/c")
    test_queue_overflow()
    test_moved_in_with_a_watch()
    test_large_tree()
