"""Starts, kills and stops the built server, whose data is in the folder "meet"."""
import os
import subprocess
import time

from client import ask

PROGRAM = os.environ["PROGRAM"]
SETTINGS = {**os.environ, "DATA": "meet"}


class Server:
    """A server that answers inside a `with` block, and is killed at its end."""

    def __enter__(self):
        self.start()
        return self

    def __exit__(self, *_):
        self.kill()

    def start(self):
        self.process = subprocess.Popen([PROGRAM], env=SETTINGS)
        for _ in range(1_200):
            try:
                ask("STATUS")
                return
            except ConnectionRefusedError:
                assert self.process.poll() is None, "the server exited"
                time.sleep(0.05)
        self.kill()
        raise AssertionError("the server didn't start")

    def kill(self):
        self.process.kill()
        self.process.wait()

    def kill_and_restart(self):
        self.kill()
        self.start()

    def stop_cleanly(self):
        self.process.terminate()
        assert self.process.wait(30) == 0, "the server didn't stop cleanly"


def run_until_exit(settings=SETTINGS):
    """Runs a server that should refuse to start, and returns how it ended."""
    return subprocess.run([PROGRAM], env=settings, capture_output=True, timeout=30)
