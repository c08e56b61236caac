# What the scripts share: starting the program, reading its report, dropping privileges and
# running their tests. With no #! line, this isn't run as a script itself.
import collections
import ctypes
import os
import shlex
import subprocess
import sys
import tempfile

CUTOFF = 1_700_000_000
EARLY, LATE = CUTOFF - 1000, CUTOFF + 1000
MEBIBYTE = 1 << 20
IS_ROOT = os.getuid() == 0
OTHER_USER = 1234

CAPTURED = {"stdout": subprocess.PIPE, "stderr": subprocess.PIPE, "encoding": "utf-8"}


def command(tree, *arguments):
    return [os.environ["PROGRAM"], tree, "--cutoff", str(CUTOFF), *arguments]


def start(tree, *arguments, **options):
    """Starts the program, and captures its output as text. `options` are those of Popen."""
    return subprocess.Popen(command(tree, *arguments), **{**CAPTURED, **options})


def finish(tool, input=None, timeout=None):
    stdout, stderr = tool.communicate(input, timeout)
    return subprocess.CompletedProcess(tool.args, tool.returncode, stdout, stderr)


def run(tree, *arguments, input=None, **options):
    if input is not None:
        options["stdin"] = subprocess.PIPE
    return finish(start(tree, *arguments, **options), input)


def run_in_shell(script, tree, under=(), cwd=None):
    """Runs a bash script, in which `normalize` runs the program on this tree. `under` is a command
    that's to start the shell."""
    function = f'normalize() {{ {shlex.join(command(tree))} "$@"; }}'
    return subprocess.run([*under, "bash", "-c", f"{function}\n{script}"], cwd=cwd, **CAPTURED)


# Each part is a list of lines, without its heading.
Report = collections.namedtuple("Report", ["inventory", "changes"])


def report_of(ended):
    """The run has to have succeeded."""
    assert ended.returncode == 0 and ended.stdout.startswith("Inventory\n"), ended
    inventory, changes = ended.stdout.split("\nChanges\n")
    return Report(inventory.splitlines()[1:], changes.splitlines())


def drop_privileges():
    """As a `preexec_fn`, this has root keep its user ID, but start a program with no capabilities.
    The kernel then checks modes and owners as it does for an ordinary user."""
    if not IS_ROOT:
        return

    # A program that root starts gets the bounding set and the inheritable one, so empty both.
    libc = ctypes.CDLL(None)
    pr_capbset_drop = 24
    with open("/proc/sys/kernel/cap_last_cap") as file:
        for capability in range(int(file.read()) + 1):
            libc.prctl(pr_capbset_drop, capability, 0, 0, 0)

    header = (ctypes.c_uint32 * 2)(0x2008_0522, 0)  # version 3, for this process
    sets = (ctypes.c_uint32 * 6)()  # two words each of effective, permitted and inheritable
    libc.capget(header, sets)
    sets[2] = sets[5] = 0
    libc.capset(header, sets)


def skip_unless_privileges_can_be_dropped():
    with tempfile.NamedTemporaryFile(dir=".") as closed:
        os.chmod(closed.name, 0)
        if subprocess.run(["cat", closed.name], preexec_fn=drop_privileges, **CAPTURED).returncode == 0:
            skip("the tool can't be started without privileges here")


def skip(why):
    with open(os.environ["SKIP_FILE"], "w") as file:
        file.write(why)
    raise SystemExit


def needs_root(test):
    """Only root can make another user's files, so for anyone else this test is left out."""
    return test if IS_ROOT else lambda: print("left out, since it needs root")


def run_tests():
    """Runs each of the script's functions whose name begins with test_, in their order."""
    script = vars(sys.modules["__main__"])
    names = [name for name in script if name.startswith("test_")]
    assert names, "the script has no tests"
    for name in names:
        print(name)
        script[name]()
