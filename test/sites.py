# What the Python scripts share: a site on real files, and ways to run the built program, $PROGRAM,
# there and wait for it.
import contextlib, json, os, subprocess, time

PROGRAM = os.environ["PROGRAM"]


class Site:
    """A new site in the folder `name`. Its rounds are quick, and imager is its required reader."""

    def __init__(self, name, **settings):
        self.name, self.watcher = name, None
        os.makedirs(self.path("segments"))
        os.makedirs(self.path("progress"))
        with open(self.path("ahead.json"), "w") as config:
            json.dump({"required": ["imager"], "interval": 0.05, "settle": 0, **settings}, config)

    def path(self, name):
        return f"{self.name}/{name}"

    def read(self, name):
        with open(self.path(name)) as file:
            return file.read()

    def write_files(self, names):
        """Puts files of 100 bytes in the segment folder."""
        for name in names:
            with open(self.path(f"segments/{name}"), "wb") as file:
                file.truncate(100)

    def files(self):
        return sorted(os.listdir(self.path("segments")))

    def report(self, reader, line):
        """Overwrites the progress file in place, so the watcher may find it torn."""
        with open(self.path(f"progress/{reader}"), "w") as progress:
            progress.write(2 * f"{line}\n")

    def missed(self):
        return subprocess.check_output([PROGRAM, "missed", self.name], text=True)

    @contextlib.contextmanager
    def watching(self, **streams):
        """Runs a watcher. Its output goes to the site's files out and err, or else to `streams`."""
        with open(self.path("out"), "w") as out, open(self.path("err"), "w") as err:
            outputs = {"stdout": out, "stderr": err, **streams}
            self.watcher = subprocess.Popen([PROGRAM, "watch", self.name], **outputs)
        try:
            yield
        finally:
            self.watcher.terminate()
            code = self.watcher.wait()
        assert code == 0, f"{self.name}: the watcher ended with {code}"

    def wait_for(self, what, condition, seconds=20):
        deadline = time.monotonic() + seconds
        while not condition():
            code = self.watcher.poll()
            assert code is None, f"{self.name}: the watcher ended with {code}"
            assert time.monotonic() < deadline, f"{self.name}: still waiting for {what}"
            time.sleep(0.02)

    def wait_for_files(self, names, seconds=20):
        self.wait_for(f"just {names}", lambda: self.files() == names, seconds)

    def wait_for_rounds(self, count):
        times = set()

        def has_seen_enough():
            with contextlib.suppress(FileNotFoundError):
                times.add(json.loads(self.read("state/status.json"))["at"])
            return len(times) >= count

        self.wait_for(f"round {count}", has_seen_enough)


def segments(first, last):
    return [f"{number}.seg" for number in range(first, last + 1)]


def can_mark_files():
    return subprocess.run("touch probe && chattr +i probe && chattr -i probe", shell=True).returncode == 0


@contextlib.contextmanager
def marking(site, mark, names):
    """Has chattr put the mark on these files in the segment folder for a while."""
    subprocess.run(["chattr", f"+{mark}", *names], cwd=site.path("segments"), check=True)
    try:
        yield
    finally:
        subprocess.run(["chattr", f"-{mark}", *names], cwd=site.path("segments"), check=True)


def skip_the_rest(reason):
    with open(os.environ["SKIP_FILE"], "w") as file:
        file.write(reason)
    raise SystemExit
