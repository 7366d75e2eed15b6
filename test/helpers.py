"""What the Python scripts share: publishing a batch, and running the built program, $PROGRAM."""
import hashlib
import os
import resource
import subprocess
import sys
import time
from dataclasses import dataclass

PROGRAM = os.environ["PROGRAM"]


def size_argument(default):
    """Each script takes a number, to try another size by hand."""
    return int(sys.argv[1]) if len(sys.argv) > 1 else default


def write(path, text):
    with open(path, "w") as file:
        file.write(text)


def read(path):
    with open(path) as file:
        return file.read()


def deliver(number, changes):
    """Puts a batch with these lines in the feed. Each article's file holds its own name."""
    names = [change.split()[2] for change in changes if change.startswith(("add ", "replace "))]
    files = {name: name for name in names}
    files["changes"] = "".join(f"{change}\n" for change in changes)
    files["SHA256SUMS"] = "".join(
        f"{hashlib.sha256(text.encode()).hexdigest()}  {name}\n" for name, text in files.items()
    )
    os.makedirs(f"feed/{number}", exist_ok=True)
    for name, text in files.items():
        write(f"feed/{number}/{name}", text)


@dataclass
class Run:
    """What a command printed, and its costs, which depend little on how busy the machine is."""

    stdout: str
    stderr: str
    bytes_read: int
    bytes_written: int
    user_seconds: float

    def lines(self):
        return self.stdout.splitlines()

    def all_output(self):
        return self.stdout + self.stderr


def costs_so_far():
    """Linux adds a child's counts to its parent's once it has been waited for."""
    counts = dict(line.split(": ") for line in read("/proc/self/io").splitlines())
    user_seconds = resource.getrusage(resource.RUSAGE_CHILDREN).ru_utime
    return int(counts["rchar"]), int(counts["wchar"]), user_seconds


def run(*words, exit_code=0, cpu_seconds=None):
    """Runs a command, which has to end with this code, and within any limit on processor time."""

    def limit_time():
        if cpu_seconds is not None:
            resource.setrlimit(resource.RLIMIT_CPU, (cpu_seconds, cpu_seconds))

    command = [PROGRAM, *map(str, words)]
    began, before = time.monotonic(), costs_so_far()
    child = subprocess.run(
        command, capture_output=True, text=True, timeout=600, preexec_fn=limit_time
    )
    costs = [after - earlier for earlier, after in zip(before, costs_so_far())]
    print(*words, f"took {time.monotonic() - began:.3f} s", flush=True)
    assert child.returncode == exit_code, (child.returncode, child.stderr)
    return Run(child.stdout, child.stderr, *costs)


def start(*words, stdout=subprocess.PIPE):
    """Starts a command, for the caller to read from or to kill."""
    return subprocess.Popen([PROGRAM, *words], stdout=stdout, text=True)
