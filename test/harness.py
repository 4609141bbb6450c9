"""How the scripts run the built program. This is the only file that reaches into demo/."""
import csv
import io
import os
import sys

sys.path.insert(0, os.path.join(os.path.dirname(os.path.abspath(__file__)), "..", "demo"))
import services
from services import ACCOUNTS, PEOPLE, account, ago, person  # The scripts import these from here.


def run(people, accounts, *options, page_size=1000, timeout=120, command=None):
    """Audits these lists over real sockets, with $PROGRAM unless there's another command."""
    command = [*(command or [os.environ["PROGRAM"]]), *options]
    return services.run(command, people, accounts, page_size, capture_output=True, timeout=timeout)


def run_cleanly(*arguments, **settings):
    """Like `run`, for an audit that has to be complete and log nothing."""
    done = run(*arguments, **settings)
    assert (done.returncode, done.stderr) == (0, b""), (done.returncode, done.stderr)
    return done


def rows_of(done):
    """Returns the rows of a complete audit's CSV, each with its cells by heading."""
    assert done.returncode == 0, done.stderr
    return list(csv.DictReader(io.StringIO(done.stdout.decode("utf-8-sig"), newline="")))
