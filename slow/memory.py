#!/usr/bin/env python3
# Measures peak memory when one person has thousands of addresses. Run it by hand, after `stet build`:
#
#     python3 slow/memory.py tmp/main [COUNT]
import os
import sys

sys.path.insert(0, os.path.join(os.path.dirname(os.path.abspath(__file__)), "..", "test"))
import many_addresses
from harness import run_cleanly

program, count = sys.argv[1], int(sys.argv[2]) if len(sys.argv) > 2 else 4000
limit_mb = 300 * count / 4000

# A child's peak starts at its parent's, so the program is started from a small process.
MEASURE = """
import resource, subprocess, sys
subprocess.run(sys.argv[1:], stdout=subprocess.DEVNULL, check=True)
print(resource.getrusage(resource.RUSAGE_CHILDREN).ru_maxrss // 1024)
"""

peaks = []
for reason, company in many_addresses.companies(count).items():
    done = run_cleanly(*company, timeout=None, command=[sys.executable, "-c", MEASURE, program])
    peaks.append(int(done.stdout))
    print(f"{peaks[-1]:6} MB  {reason}")

assert max(peaks) < limit_mb, f"the limit is {limit_mb:.0f} MB"
