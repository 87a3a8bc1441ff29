#!/usr/bin/env python3
# Runs the built program, $PROGRAM, with its output on pipes that are closed, or full and unread.
import os, subprocess, time


def broken_pipe(how):
    reading, writing = os.pipe()
    if how == "closed":
        os.close(reading)
        return writing
    os.set_blocking(writing, False)
    try:
        while True:
            os.write(writing, bytes(4096))
    except BlockingIOError:
        os.set_blocking(writing, True)
        return writing


def check(how, streams):
    site = "-".join([how, *streams])
    os.makedirs(f"{site}/segments")
    os.makedirs(f"{site}/progress")
    with open(f"{site}/ahead.json", "w") as config:
        config.write('{"allowance": "1MB", "required": ["vital"], "interval": 0.05, "settle": 0}')
    for number in range(1, 5):
        with open(f"{site}/segments/{number}.seg", "w") as segment:
            segment.write("data")

    def wait_for(what, condition):
        deadline = time.monotonic() + 20
        while not condition():
            assert watcher.poll() is None, f"{site}: the watcher ended with {watcher.returncode}"
            assert time.monotonic() < deadline, f"{site}: still waiting for {what}"
            time.sleep(0.02)

    pipe = broken_pipe(how)
    outputs = {name: pipe if name in streams else subprocess.DEVNULL for name in ["stdout", "stderr"]}
    watcher = subprocess.Popen([os.environ["PROGRAM"], "watch", site], **outputs)
    try:
        # The first round warns that the reader has no progress file, and each deletion is printed.
        wait_for("the first round", lambda: os.path.exists(f"{site}/state/status.json"))
        for number in range(1, 4):
            with open(f"{site}/progress/vital", "w") as progress:
                progress.write(2 * f"{number + 1}:0\n")
            wait_for(f"{number}.seg to go", lambda: not os.path.exists(f"{site}/segments/{number}.seg"))
    finally:
        watcher.terminate()
    assert watcher.wait() == 0, f"{site}: the watcher ended with {watcher.returncode}"


for how in ["closed", "full"]:
    for streams in [["stdout"], ["stderr"], ["stdout", "stderr"]]:
        check(how, streams)
