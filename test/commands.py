"""Runs the built program, $PROGRAM, for the scripts beside this file."""
import os
import subprocess

ANY_CORES = (1, 2, 3, 4, 8)


def coaster(*arguments, cores=(4,)):
    """Returns what the command prints, which has to be the same on each of these numbers of cores.

    Its exit code has to agree with what it prints, and it mustn't print an error.
    """
    def call(count):
        result = subprocess.run([os.environ["PROGRAM"], *map(str, arguments)], capture_output=True,
                                text=True, timeout=60, env={**os.environ, "STET_CORES": str(count)})
        has_failed = "UNSAFE" in result.stdout or "FAILED" in result.stdout
        assert (result.returncode, result.stderr) == (int(has_failed), ""), (arguments, result.stderr)
        return result.stdout

    printed = call(cores[0])
    for count in cores[1:]:
        assert call(count) == printed, f"{arguments} differs on {count} cores"
    return printed


def ending(file, *options, cores=(1,)):
    """Returns the last line of a run."""
    return coaster("run", file, *options, cores=cores).splitlines()[-1]
