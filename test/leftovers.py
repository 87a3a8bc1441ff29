#!/usr/bin/env python3
# Runs the built program, $PROGRAM, on real .part files: open ones, an immutable one, and 50,000.
import contextlib, json, os, subprocess, time

PROGRAM = os.environ["PROGRAM"]


def make_site(site, old_files):
    """Segments 4 to 6 just fill the allowance, and q holds the first two."""
    os.makedirs(f"{site}/segments")
    os.makedirs(f"{site}/progress")
    with open(f"{site}/ahead.json", "w") as config:
        json.dump({"allowance": "300B", "required": ["vital"], "optional": ["q"],
                   "interval": 0.05, "settle": 0, "clear_after": 3600}, config)
    for name, position in [("vital", "6:0"), ("q", "4:40")]:
        with open(f"{site}/progress/{name}", "w") as progress:
            progress.write(2 * f"{position}\n")
    for name in [*old_files, "4.seg", "5.seg", "6.seg"]:
        with open(f"{site}/segments/{name}", "wb") as file:
            file.truncate(100)
    for name in old_files:
        make_old(f"{site}/segments/{name}")


def make_old(path):
    os.utime(path, (time.time() - 7200,) * 2, follow_symlinks=False)


@contextlib.contextmanager
def watching(site, stdout=None):
    with open(f"{site}/out", "w") as out, open(f"{site}/err", "w") as err:
        watcher = subprocess.Popen([PROGRAM, "watch", site], stdout=stdout or out, stderr=err)
    try:
        yield
    finally:
        watcher.terminate()
        assert watcher.wait() == 0, f"{site}: the watcher ended with {watcher.returncode}"


def wait_for_files(site, names):
    deadline = time.monotonic() + 40
    while sorted(os.listdir(f"{site}/segments")) != names:
        assert time.monotonic() < deadline, f"{site}: still waiting for just {names}"
        time.sleep(0.1)


def missed(site):
    return subprocess.check_output([PROGRAM, "missed", site], text=True)


make_site("open", ["3.seg.part", "7.seg.part"])
os.symlink("7.seg.part", "open/segments/1.seg.part")
os.mkdir("open/segments/2.seg.part")
os.mkfifo("open/segments/8.seg.part")
for number in [1, 2, 8]:
    make_old(f"open/segments/{number}.seg.part")
with open("open/segments/7.seg.part", "ab") as writer, watching("open"):
    wait_for_files("open", ["1.seg.part", "2.seg.part", "5.seg", "6.seg", "7.seg.part", "8.seg.part"])
    writer.close()
    wait_for_files("open", ["1.seg.part", "2.seg.part", "5.seg", "6.seg", "8.seg.part"])
assert open("open/out").read().splitlines() == [
    "cleared 3.seg.part, 100 B", "told q to skip to segment 5", "deleted 1 segment, 100 B",
    "cleared 7.seg.part, 100 B"]

many = [f"{number}.seg.part" for number in range(50_000)]
make_site("many", many)
with watching("many"):
    wait_for_files("many", ["4.seg", "5.seg", "6.seg"])
assert open("many/out").read().splitlines() == [f"cleared {name}, 100 B" for name in sorted(many)]
assert missed("many") == "" and open("many/err").read() == ""

# Waiting for each line to be taken would hold up the round for minutes.
make_site("unread", many[:10_000])
reading, writing = os.pipe()
with watching("unread", writing):
    wait_for_files("unread", ["4.seg", "5.seg", "6.seg"])
assert open("unread/err").read() == "warning: standard output isn't taking lines, so some are lost\n"

make_site("immutable", ["2.seg.part", "3.seg.part"])
if subprocess.run("chattr +i immutable/segments/2.seg.part", shell=True).returncode != 0:
    with open(os.environ["SKIP_FILE"], "w") as reason:
        reason.write("its last case needs root's rights and a disk that has the immutable mark")
else:
    try:
        with watching("immutable"):
            wait_for_files("immutable", ["2.seg.part", "5.seg", "6.seg"])
    finally:
        subprocess.run(["chattr", "-i", "immutable/segments/2.seg.part"], check=True)
    assert open("immutable/state/orders/q").read() == "5\n" and missed("immutable") == "q 4:40 5:0\n"

    # The runtime adds a line of its own about a removal that's denied.
    warnings = [line for line in open("immutable/err") if line.startswith("warning: ")]
    assert len(warnings) == 1 and "2.seg.part" in warnings[0], warnings
