#!/usr/bin/env python3
# Runs the built program on real .part files: open ones, an immutable one, and 50,000.
import os, time
from sites import Site, can_mark_files, marking, segments, skip_the_rest


def crashed_site(name, old_files):
    """Segments 4 to 6 just fill the allowance, and quicklook holds the first two."""
    site = Site(name, allowance="300B", optional=["quicklook"], clear_after=3600)
    site.report("imager", "6:0")
    site.report("quicklook", "4:40")
    site.write_files([*old_files, *segments(4, 6)])
    make_old(site, old_files)
    return site


def make_old(site, names):
    for name in names:
        os.utime(site.path(f"segments/{name}"), (time.time() - 7200,) * 2, follow_symlinks=False)


site = crashed_site("open", ["3.seg.part", "7.seg.part"])
os.symlink("7.seg.part", site.path("segments/1.seg.part"))
os.mkdir(site.path("segments/2.seg.part"))
os.mkfifo(site.path("segments/8.seg.part"))
make_old(site, ["1.seg.part", "2.seg.part", "8.seg.part"])
with open(site.path("segments/7.seg.part"), "ab") as writer, site.watching():
    site.wait_for_files(["1.seg.part", "2.seg.part", "5.seg", "6.seg", "7.seg.part", "8.seg.part"])
    writer.close()
    site.wait_for_files(["1.seg.part", "2.seg.part", "5.seg", "6.seg", "8.seg.part"])
assert site.read("out").splitlines() == [
    "cleared 3.seg.part, 100 B", "told quicklook to skip to segment 5", "deleted 1 segment, 100 B",
    "cleared 7.seg.part, 100 B"]

many = [f"{number}.seg.part" for number in range(50_000)]
site = crashed_site("many", many)
with site.watching():
    site.wait_for_files(segments(4, 6), seconds=40)
assert site.read("out").splitlines() == [f"cleared {name}, 100 B" for name in sorted(many)]
assert site.missed() == "" and site.read("err") == ""

# Waiting for each line to be taken would hold up the round for minutes.
site = crashed_site("unread", many[:10_000])
reading, writing = os.pipe()
with site.watching(stdout=writing):
    site.wait_for_files(segments(4, 6), seconds=40)
assert site.read("err") == "warning: standard output isn't taking lines, so some are lost\n"

if not can_mark_files():
    skip_the_rest("its last case needs root's rights and a disk that has the immutable mark")

site = crashed_site("immutable", ["2.seg.part", "3.seg.part"])
with marking(site, "i", ["2.seg.part"]), site.watching():
    site.wait_for_files(["2.seg.part", "5.seg", "6.seg"])
assert site.read("state/orders/quicklook") == "5\n" and site.missed() == "quicklook 4:40 5:0\n"

# The runtime adds a line of its own about a removal that's denied.
warnings = [line for line in site.read("err").splitlines() if line.startswith("warning: ")]
assert len(warnings) == 1 and "2.seg.part" in warnings[0], warnings
