#!/usr/bin/env python3
# Runs the built program beside a live telescope and three readers, on real files. What it checks
# holds however slow the machine is.
import os, threading, time
from sites import Site

SEGMENTS, BLOCK, BLOCKS = 60, 4096, 8

site = Site("site", allowance="600kB", optional=["pulsar", "quicklook"], settle=0.1, window=1, lead=0.5)


def segment_path(number):
    return site.path(f"segments/{number}.seg")


def telescope():
    for number in range(1, SEGMENTS + 1):
        with open(segment_path(number), "wb", buffering=0) as segment:
            for _ in range(BLOCKS):
                segment.write(bytes(BLOCK))
                time.sleep(0.01)


def order_for(name):
    try:
        return int(site.read(f"state/orders/{name}"))
    except FileNotFoundError:
        return 0


def reader(name, pause, gaps, start):
    """Follows README.md: it reports runs, and checks its order as it goes."""
    start.wait()
    earlier_runs, first, number, offset, segment = [], 1, 1, 0, None
    while (number, offset) != (SEGMENTS, BLOCK * BLOCKS):
        if segment is None:
            try:
                segment = open(segment_path(number), "rb", buffering=0)
            except FileNotFoundError:
                assert order_for(name) > number, f"{name} lost segment {number} without being told"
        if segment is not None:
            has_next = os.path.exists(segment_path(number + 1)) or order_for(name) > number
            block = segment.read(BLOCK)
            offset += len(block)
            if has_next and offset == BLOCK * BLOCKS:
                number, offset, segment = number + 1, 0, None

        target = order_for(name)
        if target > number:
            here = f"{number}:{offset}"
            gap_start = gaps.pop()[0] if gaps and gaps[-1][1] == here else here
            gaps.append((gap_start, f"{target}:0"))
            earlier_runs = earlier_runs[-99:] + [f"{first}-{here} "]  # The file mustn't pass 64 KiB.
            first, number, offset, segment = target, target, 0, None

        site.report(name, f"{''.join(earlier_runs)}{first}-{number}:{offset}")
        time.sleep(pause)


failures = []
threading.excepthook = lambda failure: failures.append(failure.exc_value)

# pulsar is slower than the telescope, and quicklook only starts once it has an order.
gaps = {"imager": [], "pulsar": [], "quicklook": []}
begun, late_start = threading.Event(), threading.Event()
threads = [threading.Thread(target=telescope, daemon=True)] + [
    threading.Thread(target=reader, args=(name, pause, gaps[name], start), daemon=True)
    for name, pause, start in
    [("imager", 0.003, begun), ("pulsar", 0.025, begun), ("quicklook", 0.003, late_start)]
]

with site.watching():
    for thread in threads:
        thread.start()
    site.wait_for("the first segment", lambda: os.path.exists(segment_path(1)))
    begun.set()
    site.wait_for("the late reader's order", lambda: order_for("quicklook") > 0, seconds=30)
    late_start.set()
    site.wait_for("everyone to finish", lambda: not any(t.is_alive() for t in threads), seconds=30)
    assert not failures, failures

    expected = "".join(f"{name} {a} {b}\n" for name in gaps for a, b in gaps[name])
    assert gaps["quicklook"] and not gaps["imager"], gaps
    site.wait_for_files([f"{SEGMENTS}.seg"])
    site.wait_for(f"this record:\n{expected}", lambda: site.missed() == expected)
