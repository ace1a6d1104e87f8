"""Starts and stops the built server for a script. The runner sets PROGRAM and PORT."""
import os
import subprocess

PORT = int(os.environ["PORT"])


class Server:
    """Runs for the length of a `with` block, and then has to stop cleanly.

    It keeps its pattern in the folder `data`, or in its default one. If the block fails, it's killed.
    """

    def __init__(self, data=None):
        self.command = [os.environ["PROGRAM"], "--listen", f"127.0.0.1:{PORT}"]
        if data:
            self.command += ["--data", data]

    def __enter__(self):
        self.start()
        return self

    def __exit__(self, failure, *_):
        try:
            if not failure:
                self.process.terminate()
                assert self.process.wait(30) == 0
        finally:
            self.kill()

    def start(self):
        self.process = subprocess.Popen(self.command, stdout=subprocess.PIPE)
        if not self.process.stdout.readline().startswith(b"listening"):
            self.kill()
            raise AssertionError("the server didn't start")

    def kill(self):
        self.process.kill()
        self.process.wait()

    def processor_time(self):
        """Returns the seconds that it has used, which a busy machine disturbs less than the clock."""
        with open(f"/proc/{self.process.pid}/stat") as stat:
            return sum(map(int, stat.read().rsplit(")", 1)[1].split()[11:13])) / os.sysconf("SC_CLK_TCK")
