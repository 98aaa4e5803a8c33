"""Starts the built server, and watches it from outside."""
import contextlib
import fcntl
import os
import pathlib
import signal
import subprocess
import sys
import time

LISTINGS = pathlib.Path("homes.csv")
HAS_PROC = os.path.exists("/proc/self/stat")


def skip(reason):
    """Ends a script that can't go on on this machine."""
    pathlib.Path(os.environ["SKIP_FILE"]).write_text(reason)
    sys.exit(0)


def wait_until(is_done, seconds=60):
    deadline = time.monotonic() + seconds
    while not is_done():
        assert time.monotonic() < deadline, f"it didn't happen in {seconds} s"
        time.sleep(0.001)


@contextlib.contextmanager
def taking_turns():
    """Scripts run side by side, so this keeps one that fills the cores from one that's timing."""
    with open(__file__) as lock:
        fcntl.flock(lock, fcntl.LOCK_EX)
        yield


class Server:
    """Serves LISTINGS for the length of a `with` block, and then has to shut down cleanly."""

    def __init__(self, *flags, host="127.0.0.1", while_starting=lambda server: None):
        self.address = (host, int(os.environ["PORT"]))
        self._flags, self._while_starting = flags, while_starting
        self._log = pathlib.Path("server.log")

    def __enter__(self):
        host, port = self.address
        listen = f"[{host}]:{port}" if ":" in host else f"{host}:{port}"
        command = [os.environ["PROGRAM"], "--listen", listen, "--listings", LISTINGS, *self._flags]
        with self._log.open("w") as log:
            self._process = subprocess.Popen(command, stdout=subprocess.PIPE, stderr=log)
        try:
            self._while_starting(self)
            assert self._process.stdout.readline().startswith(b"listening"), "it didn't start"
        except BaseException:
            self._kill()
            raise
        return self

    def __exit__(self, failure, *_):
        try:
            if not failure:
                self._process.terminate()
                assert self._process.wait(10) == 0
        finally:
            self._kill()

    def _kill(self):
        """Also prints the log, which helps to explain a failure."""
        self._process.kill()
        self._process.communicate()
        print(self.log(), end="")

    def log(self):
        return self._log.read_text()

    def reload(self):
        self._process.send_signal(signal.SIGHUP)

    def freeze_during(self, start_work, ticks):
        """Freezes the server once the work has had this much CPU time, on any machine."""
        idle = self._cpu_ticks()
        start_work()
        wait_until(lambda: self._cpu_ticks() >= idle + ticks)
        self._process.send_signal(signal.SIGSTOP)

    def thaw(self):
        self._process.send_signal(signal.SIGCONT)

    def resident_bytes(self):
        return int(self._read_proc("statm").split()[1]) * os.sysconf("SC_PAGE_SIZE")

    def _read_proc(self, name):
        return pathlib.Path(f"/proc/{self._process.pid}/{name}").read_text()

    def _cpu_ticks(self):
        return sum(map(int, self._read_proc("stat").split()[13:15]))
