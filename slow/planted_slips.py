#!/usr/bin/env python3
# Plants each slip of slips.txt in a copy of the project, and fails unless its check catches it.
# Give it some words to try only the slips whose titles have one of them.
import concurrent.futures, pathlib, shutil, subprocess, sys, tempfile

PROJECT = pathlib.Path(__file__).resolve().parent.parent


def slips():
    for block in (PROJECT / "slow/slips.txt").read_text().strip().split("\n\n"):
        title, file, right, wrong, check = block.split("\n")
        if not sys.argv[1:] or any(word in title for word in sys.argv[1:]):
            yield title, file, right.removeprefix("- "), wrong[2:], check


def copy_project(folder):
    listing = subprocess.check_output(["git", "ls-files", "-co", "--exclude-standard"], cwd=PROJECT)
    for name in listing.decode().splitlines():
        (folder / name).parent.mkdir(parents=True, exist_ok=True)
        shutil.copy(PROJECT / name, folder / name)


def passes(command, folder):
    return subprocess.run(command.split(), cwd=folder, capture_output=True).returncode == 0


def verdict(file, right, wrong, check):
    with tempfile.TemporaryDirectory() as name:
        folder = pathlib.Path(name)
        copy_project(folder)
        code = (folder / file).read_text()
        if code.count(right) != 1:
            return "OUT OF DATE"
        if not passes(check, folder):
            return "FAILS ANYWAY"
        (folder / file).write_text(code.replace(right, wrong))
        if not passes("stet check", folder):
            return "WON'T COMPILE"
        return "MISSED" if passes(check, folder) else "caught"


def is_caught(slip):
    title, *rest = slip
    outcome = verdict(*rest)
    print(f"{outcome}: {title}", flush=True)
    return outcome == "caught"


with concurrent.futures.ThreadPoolExecutor(3) as pool:
    sys.exit(0 if all(list(pool.map(is_caught, slips()))) else 1)
