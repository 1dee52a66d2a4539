"""For the scripts that start the built server on a store that an earlier release saved."""
import subprocess
from collections import Counter
from pathlib import Path

from built_server import running


def running_on_store(script):
    """Runs the server on the store in the archive that has this script's name."""
    subprocess.run(["tar", "-xzf", Path(script).with_suffix(".tar.gz")], check=True)
    return running()


def figures(sides):
    """Returns A's and B's. The running and the counted are added up, since this runs on the real clock."""
    return [Counter(sides[version]["running"]) + Counter(sides[version]["counted"]) for version in "ab"]
