"""Starts and stops the built server, for the scripts here and in slow/.

The test runner gives the program's path in PROGRAM, and a free port in PORT.
"""
import contextlib
import os
import subprocess

PORT = int(os.environ["PORT"])


@contextlib.contextmanager
def running_server():
    command = [os.environ["PROGRAM"], "--listen", f"127.0.0.1:{PORT}"]
    with subprocess.Popen(command, stdout=subprocess.PIPE) as server:
        try:
            assert server.stdout.readline().startswith(b"listening"), "the server didn't start"
            yield
            server.terminate()
            assert server.wait(10) == 0, "the server didn't stop cleanly"
        finally:
            server.kill()
