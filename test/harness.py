# What the scripts have in common: running the built program, $PROGRAM, and reading its reports.
import collections
import hashlib
import os
import resource
import subprocess

LONGEST = str(1 << 60)

# Published checks of 64 bits. Jones's and ECMA-182's are dense, and ISO's has only low terms.
JONES, ECMA, ISO = "64:0xAD93D23594C93659", "64:0x42F0E1EBA9EA3693", "64:0x1B"

# What a run may take beyond its cap, for the program itself, its threads' stacks and its report.
OVERHEAD_KB = 4096

# With many candidates or an error rate, the allocator may also keep some freed tables for each core.
FREED_KB = 512 * len(os.sched_getaffinity(0))

# The peak that's reported for a run is never below the script's own, so no lower limit can be tested.
SCRIPT_KB = 24 * 1024

Run = collections.namedtuple("Run", "report seconds peak_kb")
Row = collections.namedtuple("Row", "first last caught unknown positions")


def every_16():
    return [f"16:{taps:#x}" for taps in range(1, 1 << 16, 2)]


def start(arguments, cores=None, **options):
    environment = os.environ | ({"STET_CORES": str(cores)} if cores else {})
    return subprocess.Popen([os.environ["PROGRAM"], *arguments], env=environment, **options)


def run(arguments, cores=None, limit=None, stdout=subprocess.PIPE):
    """Runs the program, which has to succeed, and to take at most `limit` seconds of processor time."""
    def stop_when_late():
        resource.setrlimit(resource.RLIMIT_CPU, (int(limit) + 1, int(limit) + 1))

    with start(arguments, cores, stdout=stdout, preexec_fn=None if limit is None else stop_when_late) as process:
        printed = process.stdout.read().decode() if process.stdout else None
        _, status, usage = os.wait4(process.pid, 0)
        process.returncode = os.waitstatus_to_exitcode(status)

    command, seconds = " ".join(arguments)[:200], usage.ru_utime + usage.ru_stime
    assert limit is None or seconds <= limit, f"{command} took over {limit:.1f} s"
    assert process.returncode == 0, f"{command} ended with {process.returncode}"
    return Run(printed, seconds, usage.ru_maxrss)


def report(arguments, cores=None):
    return run(arguments, cores).report


def timed(arguments, limit=None):
    """Runs on one core, whose processor time doesn't depend on how busy the machine is."""
    return run(arguments, cores=1, limit=limit)


def peak_kb(arguments):
    """The report isn't read, since a long one would raise the script's own peak."""
    return run(arguments, stdout=subprocess.DEVNULL).peak_kb


def digest(text):
    return hashlib.sha256(text.encode()).hexdigest()[:16]


def first_table(text):
    """Returns a report's first table as Rows, and checks that each example has the flips that it says."""
    rows = []
    for line in text.split("\n\n")[0].splitlines()[2:]:
        lengths, caught, unknown, flips, *positions = line.split()
        ends = [int(end) for end in lengths.split("-")]
        assert len(set(positions)) == len(positions) == int(flips), line
        rows.append(Row(ends[0], ends[-1], int(caught), unknown, [int(position) for position in positions]))
    return rows


def ranking_by_chance(text):
    """Returns what follows that ranking's title."""
    return text.split("unnoticed damage\n")[1]
