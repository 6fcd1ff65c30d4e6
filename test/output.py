#!/usr/bin/env python3
"""Tries the built program, $PROGRAM, with a real pipe and a real log. It runs in an empty folder."""
import contextlib
import json
import os
import signal
import subprocess
import time

from helpers import make_files, numbered, wait_until, write


@contextlib.contextmanager
def stopped_with_paused_reader(top, after_seconds=0):
    """Yields the program just after a SIGTERM, with the removal of the folder a still to be read."""
    pipe = subprocess.PIPE
    with subprocess.Popen([os.environ["PROGRAM"], top], stdout=pipe, stderr=pipe) as process:
        try:
            assert json.loads(process.stdout.readline())["event"] == "ready"
            assert json.loads(process.stdout.readline())["event"] == "delays"
            os.rename(f"{top}/a", "moved")
            assert process.stdout.peek().startswith(b'{"event":"removed"')
            time.sleep(after_seconds)
            process.terminate()
            yield process
        finally:
            process.kill()
    os.rename("moved", f"{top}/a")


def expect_removals_and_end(process, files):
    """Reads on, and expects whole lines for these files and their folder, and an end by SIGTERM."""
    output = process.stdout.read()
    assert output.count(b'"removed"') == len(files) + 1 and output.endswith(b"\n")
    removed = [line["path"] for line in map(json.loads, output.splitlines()) if "path" in line]
    assert sorted(removed[:-1]) == sorted(files) and removed[-1] == "a"
    assert process.stderr.read() == b"" and process.wait(20) == -signal.SIGTERM


def test_stop_with_paused_reader():
    # If this script was started with SIGINT ignored, the program would inherit that.
    signal.signal(signal.SIGINT, signal.default_int_handler)
    files = numbered("a", 50_000)
    make_files(f"paused/{path}" for path in files)

    with stopped_with_paused_reader("paused") as process:
        time.sleep(8)
        expect_removals_and_end(process, files)

    with stopped_with_paused_reader("paused") as process:
        time.sleep(2)
        process.send_signal(signal.SIGINT)
        assert process.wait(1) == -signal.SIGINT

    with stopped_with_paused_reader("paused") as process:
        time.sleep(2)
        assert process.poll() is None
        process.stdout.close()
        assert process.wait(1) == -signal.SIGTERM


def test_further_signals_keep_waiting():
    files = numbered("a", 5000)
    make_files(f"patient/{path}" for path in files)
    with stopped_with_paused_reader("patient", after_seconds=2) as process:
        for further in [signal.SIGTERM, signal.SIGHUP]:
            time.sleep(1)
            process.send_signal(further)
        time.sleep(1)
        assert process.poll() is None
        expect_removals_and_end(process, files)


def check_log_in_the_tree(top, *options):
    os.makedirs(f"{top}/sub")
    write(f"{top}/sub/changes.log")
    with open(f"{top}/changes.log", "w") as output, open(output.name) as log:
        process = subprocess.Popen([os.environ["PROGRAM"], ".", *options], cwd=top, stdout=output)
        expected = []

        def told():
            log.seek(0)
            return [line for line in log.read().split("\n")[:-1] if '"delays"' not in line]

        def expect_only(*lines, seconds=1.5):
            expected.extend(lines)
            wait_until(lines, lambda: len(told()) >= len(expected))
            time.sleep(seconds)
            assert told() == expected, told()[:10]

        try:
            expect_only('{"event":"ready","folders":2,"entries":2}', seconds=3)
            write(f"{top}/sub/changes.log")
            expect_only('{"event":"modified","path":"sub/changes.log","kind":"file"}')
            os.rename(f"{top}/changes.log", f"{top}/old.log")
            expect_only()
            write(f"{top}/changes.log", "")
            expect_only('{"event":"created","path":"changes.log","kind":"file"}')
            os.rename(f"{top}/old.log", f"{top}/sub/changes.log")
            expect_only('{"event":"removed","path":"sub/changes.log","kind":"file"}')
        finally:
            process.kill()
            process.wait()


def test_log_in_the_tree():
    check_log_in_the_tree("log_watched")
    check_log_in_the_tree("log_polled", "--watches", "0")


if __name__ == "__main__":
    test_stop_with_paused_reader()
    test_further_signals_keep_waiting()
    test_log_in_the_tree()
