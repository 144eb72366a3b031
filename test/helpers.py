"""What the Python scripts share."""
import os
import subprocess


def run(*arguments, cores=4, stdin=None, exit_code=0):
    """Runs the built program, checks its exit code, and returns its standard output and error."""
    command = [os.environ["PROGRAM"], *arguments]
    done = subprocess.run(command, input=stdin, capture_output=True, env={**os.environ, "STET_CORES": str(cores)})
    assert done.returncode == exit_code, done.stderr
    return done.stdout.decode(), done.stderr.decode()
