#!/usr/bin/env python3
# Runs the built program, $PROGRAM, beside a live telescope and three readers, on real files. What
# it checks holds however slow the machine is.
import json, os, subprocess, threading, time

SEGMENTS, BLOCK, BLOCKS = 60, 4096, 8


def segment_path(number):
    return f"site/segments/{number}.seg"


def telescope():
    for number in range(1, SEGMENTS + 1):
        with open(segment_path(number), "wb", buffering=0) as segment:
            for _ in range(BLOCKS):
                segment.write(bytes(BLOCK))
                time.sleep(0.01)


def order_for(name):
    try:
        with open(f"site/state/orders/{name}") as order:
            return int(order.read())
    except FileNotFoundError:
        return 0


def reader(name, pause, gaps, start):
    """Follows README.md, and overwrites its progress file in place, so that it's sometimes torn."""
    start.wait()
    earlier_runs, first, number, offset, segment = [], 1, 1, 0, None
    while (number, offset) != (SEGMENTS, BLOCK * BLOCKS):
        if segment is None:
            try:
                segment = open(segment_path(number), "rb", buffering=0)
            except FileNotFoundError:
                assert order_for(name) > number, f"{name} lost segment {number} without being told"
        if segment is not None:
            has_next = os.path.exists(segment_path(number + 1)) or order_for(name) > number
            block = segment.read(BLOCK)
            offset += len(block)
            if has_next and offset == BLOCK * BLOCKS:
                number, offset, segment = number + 1, 0, None

        target = order_for(name)
        if target > number:
            here = f"{number}:{offset}"
            gap_start = gaps.pop()[0] if gaps and gaps[-1][1] == here else here
            gaps.append((gap_start, f"{target}:0"))
            earlier_runs = earlier_runs[-99:] + [f"{first}-{here} "]  # The file mustn't pass 64 KiB.
            first, number, offset, segment = target, target, 0, None

        with open(f"site/progress/{name}", "w") as progress:
            progress.write(2 * f"{''.join(earlier_runs)}{first}-{number}:{offset}\n")
        time.sleep(pause)


def wait_for(what, condition):
    deadline = time.monotonic() + 30
    while not condition():
        assert time.monotonic() < deadline, f"still waiting for {what}"
        time.sleep(0.02)


def missed():
    return subprocess.check_output([os.environ["PROGRAM"], "missed", "site"], text=True)


os.makedirs("site/segments")
os.makedirs("site/progress")
with open("site/ahead.json", "w") as config:
    json.dump({"allowance": "600kB", "required": ["vital"], "optional": ["slow", "late"],
               "interval": 0.05, "settle": 0.1, "window": 1, "lead": 0.5}, config)

failures = []
threading.excepthook = lambda failure: failures.append(failure.exc_value)
gaps = {"late": [], "slow": [], "vital": []}
begun, late_start = threading.Event(), threading.Event()
threads = [
    threading.Thread(target=telescope, daemon=True),
    threading.Thread(target=reader, args=("vital", 0.003, gaps["vital"], begun), daemon=True),
    threading.Thread(target=reader, args=("slow", 0.025, gaps["slow"], begun), daemon=True),
    threading.Thread(target=reader, args=("late", 0.003, gaps["late"], late_start), daemon=True),
]

watcher = subprocess.Popen([os.environ["PROGRAM"], "watch", "site"], stdout=subprocess.DEVNULL)
try:
    for thread in threads:
        thread.start()
    wait_for("the first segment", lambda: os.path.exists(segment_path(1)))
    begun.set()
    wait_for("the late reader's order", lambda: order_for("late") > 0)
    late_start.set()
    wait_for("everyone to finish", lambda: not any(thread.is_alive() for thread in threads))
    assert not failures, failures

    expected = "".join(f"{name} {a} {b}\n" for name in gaps for a, b in gaps[name])
    assert gaps["late"] and not gaps["vital"], gaps
    wait_for("the last deletions", lambda: os.listdir("site/segments") == [f"{SEGMENTS}.seg"])
    wait_for(f"this record:\n{expected}", lambda: missed() == expected)
finally:
    watcher.terminate()
assert watcher.wait() == 0
