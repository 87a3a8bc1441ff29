#!/usr/bin/env python3
# Runs the built program on segments and folders that chattr has really protected.
import os
from sites import Site, can_mark_files, marking, segments, skip_the_rest


def play(name, count, marked, mark="i", mode=0o644):
    """One of `count` segments has to go, and quicklook is dead. Returns the site, and what went."""
    site = Site(name, allowance=f"{100 * count - 100}B", optional=["quicklook"])
    site.report("imager", f"{count}:0")
    site.report("quicklook", "1:0")
    site.write_files(segments(1, count))
    for segment in segments(1, count):
        os.chmod(site.path(f"segments/{segment}"), mode)

    with marking(site, mark, marked), site.watching():
        site.wait_for_rounds(12)
    return site, sorted(set(segments(1, count)) - set(site.files()))


if not can_mark_files():
    skip_the_rest("it needs chattr, root's rights and a disk that has the immutable mark")

site, gone = play("three", 10, segments(1, 3))
assert (gone, site.missed()) == (["4.seg"], "quicklook 1:0 5:0\n"), (gone, site.missed())
assert site.read("state/orders/quicklook") == "5\n"
assert len(site.read("err").splitlines()) == 1 and "immutable" in site.read("err"), site.read("err")

site, gone = play("many", 2000, segments(1, 1500))
assert (gone, site.missed()) == (["1501.seg"], "quicklook 1:0 1502:0\n"), (gone, site.missed())
assert len(site.read("err").splitlines()) == 1, site.read("err")

site, gone = play("read-only", 10, ["1.seg"], mode=0o444)
assert (gone, site.missed()) == (["2.seg"], "quicklook 1:0 3:0\n"), (gone, site.missed())

site, gone = play("append-only-folder", 10, ["."], mark="a")
assert (gone, site.missed()) == ([], "quicklook 1:0 3:0\n"), (gone, site.missed())
assert "freed nothing" in site.read("err"), site.read("err")

site, gone = play("immutable-folder", 10, ["."])
assert (gone, site.missed()) == ([], ""), (gone, site.missed())
assert "may not delete" in site.read("err"), site.read("err")
