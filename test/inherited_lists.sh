#!/bin/sh
# Measures the memory of an optimized build in which many children inherit a long list.
set -e
stet build fixtures/programs/inherited_lists.stet -o tmp/inherited_lists
python3 - <<'END'
import resource, subprocess, sys

subprocess.run(["tmp/inherited_lists"], check=True)
peak = resource.getrusage(resource.RUSAGE_CHILDREN).ru_maxrss
megabytes = peak * (1 if sys.platform == "darwin" else 1024) // 1_000_000
print(f"It took {megabytes} MB, and has to stay under 100.")
sys.exit(megabytes >= 100)
END
