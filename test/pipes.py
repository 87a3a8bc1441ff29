#!/usr/bin/env python3
# Runs the built program with its output on pipes that are closed, or full and unread.
import os
from sites import Site, segments


def broken_pipe(how):
    reading, writing = os.pipe()
    if how == "closed":
        os.close(reading)
        return writing
    os.set_blocking(writing, False)
    try:
        while True:
            os.write(writing, bytes(4096))
    except BlockingIOError:
        os.set_blocking(writing, True)
        return writing


def check(how, streams):
    site = Site("-".join([how, *streams]), allowance="1MB")
    site.write_files(segments(1, 4))
    pipe = broken_pipe(how)
    with site.watching(**{stream: pipe for stream in streams}):
        # The first round warns that the reader has no progress file, and each deletion is printed.
        site.wait_for_rounds(1)
        for number in range(2, 5):
            site.report("imager", f"{number}:0")
            site.wait_for_files(segments(number, 4))


for how in ["closed", "full"]:
    for streams in [["stdout"], ["stderr"], ["stdout", "stderr"]]:
        check(how, streams)
