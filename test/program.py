"""Runs the built program, $PROGRAM, against the demo's controller, for the scripts in test/ and slow/."""
import datetime
import os
import pathlib
import subprocess
import sys
import tempfile

DEMO = pathlib.Path(__file__).resolve().parent.parent / "demo"
sys.path.insert(0, str(DEMO))
from controller import DEMO_NUMBERS, Controller


def start(controller, *arguments):
    settings = {"CONTROLLER_URL": f"http://127.0.0.1:{controller.server_port}"}
    command = [os.environ["PROGRAM"], *arguments]
    return subprocess.Popen(command, env={**os.environ, **settings}, stdout=subprocess.PIPE, text=True)


def run(controller, exit_code, *arguments):
    process = start(controller, *arguments)
    output, _ = process.communicate()
    assert process.returncode == exit_code, (process.returncode, output[-2000:])
    return output


def apply_arguments(site, poll):
    return ["apply", site, "--state", tempfile.mkdtemp(dir="."), "--poll", poll]


def room_for(changes):
    """The options of a plan whose window has a minute for each of so many changes."""
    start = datetime.datetime(2099, 1, 1, tzinfo=datetime.timezone.utc)
    until = start + datetime.timedelta(minutes=changes)
    return ["--timeout", "1m", "--from", start.isoformat(), "--until", until.isoformat()]


def seconds_from_now(seconds):
    return (datetime.datetime.now().astimezone() + datetime.timedelta(seconds=seconds)).isoformat()


def radios_reported(output, reason):
    return {line.split(":")[0].strip() for line in output.splitlines() if reason in line}
