#!/usr/bin/env python3
# Runs the built program, $PROGRAM, on segments and folders that chattr has really protected.
import json, os, subprocess, sys, time

PROGRAM = os.environ["PROGRAM"]


def wait_for_rounds(site, watcher, count):
    seen, deadline = set(), time.monotonic() + 20
    while len(seen) < count:
        assert watcher.poll() is None and time.monotonic() < deadline, f"{site}: no more rounds"
        if os.path.exists(f"{site}/state/status.json"):
            with open(f"{site}/state/status.json") as status:
                seen.add(json.load(status)["at"])
        time.sleep(0.01)


def play(site, count, marked, mark="i", mode=0o644):
    """One of `count` segments has to go, and q is dead. Returns what went, its gap and the warnings."""
    os.makedirs(f"{site}/segments")
    os.makedirs(f"{site}/progress")
    with open(f"{site}/ahead.json", "w") as config:
        json.dump({"allowance": f"{100 * count - 100}B", "required": ["vital"], "optional": ["q"],
                   "interval": 0.05, "settle": 0}, config)
    for name, number in [("vital", count), ("q", 1)]:
        with open(f"{site}/progress/{name}", "w") as progress:
            progress.write(2 * f"{number}:0\n")
    paths = {number: f"{site}/segments/{number}.seg" for number in range(1, count + 1)}
    for path in paths.values():
        with open(path, "wb") as segment:
            segment.write(bytes(100))
        os.chmod(path, mode)

    subprocess.run(["chattr", f"+{mark}", *marked], cwd=f"{site}/segments", check=True)
    try:
        watcher = subprocess.Popen([PROGRAM, "watch", site], text=True,
                                   stdout=subprocess.DEVNULL, stderr=subprocess.PIPE)
        try:
            wait_for_rounds(site, watcher, 12)
        finally:
            watcher.terminate()
            warnings = watcher.communicate()[1]
    finally:
        subprocess.run(["chattr", f"-{mark}", *marked], cwd=f"{site}/segments", check=True)
    gone = [number for number, path in paths.items() if not os.path.exists(path)]
    return gone, subprocess.check_output([PROGRAM, "missed", site], text=True), warnings


def first_segments(count):
    return [f"{number}.seg" for number in range(1, count + 1)]


if subprocess.run("touch probe && chattr +i probe && chattr -i probe", shell=True).returncode != 0:
    with open(os.environ["SKIP_FILE"], "w") as reason:
        reason.write("it needs chattr, root's rights and a disk that has the immutable mark")
    sys.exit()

gone, missed, warnings = play("three", 10, first_segments(3))
assert (gone, missed) == ([4], "q 1:0 5:0\n"), (gone, missed)
assert open("three/state/orders/q").read() == "5\n"
assert len(warnings.splitlines()) == 1 and "immutable" in warnings, warnings

gone, missed, warnings = play("many", 2000, first_segments(1500))
assert (gone, missed) == ([1501], "q 1:0 1502:0\n"), (gone, missed)
assert len(warnings.splitlines()) == 1, warnings

gone, missed, warnings = play("read-only", 10, first_segments(1), mode=0o444)
assert (gone, missed) == ([2], "q 1:0 3:0\n"), (gone, missed)

gone, missed, warnings = play("append-only-folder", 10, ["."], mark="a")
assert (gone, missed) == ([], "q 1:0 3:0\n") and "freed nothing" in warnings, (gone, missed, warnings)

gone, missed, warnings = play("immutable-folder", 10, ["."])
assert (gone, missed) == ([], "") and "may not delete" in warnings, (gone, missed, warnings)
