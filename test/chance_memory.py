#!/usr/bin/env python3
# Checks the built program's real peak memory with an error rate.
import subprocess

from harness import FREED_KB, LONGEST, OVERHEAD_KB, SCRIPT_KB, peak_kb, start

# A worker's tables take 12 MB here, so these caps have room for one or two. The last check's search
# has already filled the cap.
for cap_mb, lengths, widest in [(16, "1048576", 26), (26, "1048576", 26), (26, f"1048576,{LONGEST}", 64)]:
    candidates = [f"20:{taps:#x}" for taps in range(3, 19, 2)] + ["24:0x864CFB", f"{widest}:0x1B"]
    peak = peak_kb(["-e", "1e-6", "--memory", f"{cap_mb}M", "--lengths", lengths, *candidates])
    assert peak <= cap_mb * 1024 + OVERHEAD_KB + FREED_KB, f"{lengths} took {peak} KB under a cap of {cap_mb} MB"

# A generous cap isn't taken unless it's needed.
peak = peak_kb(["-e", "1e-6", "--memory", "1G", "--lengths", "1514B", "24:0x864CFB"])
assert peak <= SCRIPT_KB, f"a short frame took {peak} KB"

# Each candidate and each length adds a little, and each pair of them nothing. By the second heading
# every cell has been worked out, and the program then waits for its output to be read. Its peak
# is taken from /proc meanwhile, since these limits can be below SCRIPT_KB.
count, lengths = 500, 3000
for sizes, candidates in [([1] * lengths, ["1:0x1"] * count),
                          (range(1, lengths + 1), [f"10:{2 * i + 1:#x}" for i in range(count)])]:
    arguments = ["-e", "0.5", "-m", "0", "-l", ",".join(map(str, sizes)), *candidates]
    with start(arguments, stdout=subprocess.PIPE) as process:
        next(line for line in process.stdout if line.startswith(b"Ranking at"))
        with open(f"/proc/{process.pid}/status") as status:
            peak = next(int(line.split()[1]) for line in status if line.startswith("VmHWM"))
        process.kill()

    allowed = OVERHEAD_KB + FREED_KB + 2 * count + lengths // 2
    assert peak <= allowed, f"{count} candidates at {lengths} lengths took {peak} KB"
