#!/usr/bin/env python3
# The stack that README.md gives for each kind of call is enough, in each build that it names.
#
# This adds up the frames along every chain of calls in the machine code of small programs. Running
# one would only measure the paths that its inputs take, and the versions for this machine's processor.
import functools, os, platform, re, shutil, subprocess, sys
from concurrent.futures import ThreadPoolExecutor

KINDS = ["appending", "reading", "saving", "checking", "opening"]
BUILDS = [
    command + option
    for command in ["build", "release --no-tests"]
    for option in ["", " --min", " --no-avx512"]
]

PROGRAM = """import /tests/stack

fn main() -> u8 { u8.wrap(stack.KIND() catch _ { 0 }) }
"""

# These end the program.
PANICS = re.compile(r"runtime\.(panic|stack_overflow|out_of_memory)$|rt\.stopping\.")


def read_functions(program):
    """Returns the instructions of each function, without the constants and tables that follow them."""
    listing = subprocess.check_output(["objdump", "-d", "--no-show-raw-insn", program], text=True)
    functions = {}
    for name, body in re.findall(r"^\w+ <(.+)>:\n((?:.+\n)+)", listing, re.M):
        tables = re.findall(rf"\(%rip\).*# (\w+) <{re.escape(name)}\+", body)
        end = min((int(at, 16) for at in tables), default=float("inf"))
        lines = re.findall(r"^ *(\w+):\t(.+?) *$", body, re.M)
        functions[name] = [instruction for at, instruction in lines if int(at, 16) < end]
    return functions


def bytes_taken(instruction):
    """The most that an instruction can add to its function's frame."""
    if instruction.startswith("push"):
        return 8
    if found := re.fullmatch(r"(?:lea +-(\w+)\(%rsp\)|sub +\$(\w+)),%rsp", instruction):
        return int(found[1] or found[2], 16)
    if found := re.fullmatch(r"and +\$(\w+),%rsp", instruction):
        return 2**64 - int(found[1], 16)
    if re.fullmatch(r"lea +(\w+\(%rsp\)|-?\w+\(%rbp\)),%rsp", instruction):
        return 0  # It gives the frame back.
    if re.search(r",%rsp$|^call +\*|^(?!lea).*-\w+\(%rsp\)", instruction):
        sys.exit(f"can't tell how much stack this takes: {instruction}")
    return 0


def measure(program):
    """Returns the most stack that a program's main can take."""
    functions = read_functions(program)

    @functools.cache
    def depth(name):
        frame = deepest = 8 + sum(map(bytes_taken, functions[name]))
        for instruction in functions[name]:
            found = re.fullmatch(r"(call|j\w+) +\w+ <(.+?)(\+0x\w+)?>", instruction)
            if found and found[2] != name and not PANICS.match(found[2]):
                # A jump to another function leaves no frame behind.
                deepest = max(deepest, depth(found[2]) + (frame if found[1] == "call" else 0))
            elif found and found[2] == name and found[1] == "call":
                sys.exit(f"{name} is recursive")
        return deepest

    return max(depth(name) for name in functions if name.startswith("main#"))


def build_and_measure(kind):
    """Returns what this kind's program needs in each build."""
    program = f"tmp/stack_{kind}"
    with open(f"{program}.stet", "w") as file:
        file.write(PROGRAM.replace("KIND", kind))
    needs = {}
    for build in BUILDS:
        subprocess.run(["stet", *build.split(), f"{program}.stet", "-o", program], check=True)
        needs[build] = measure(program)
    return needs


if (platform.system(), platform.machine()) != ("Linux", "x86_64") or not shutil.which("objdump"):
    with open(os.environ.get("SKIP_FILE", "/dev/stderr"), "w") as file:
        file.write("this needs objdump, on x86-64 Linux\n")
    sys.exit()

with open("README.md", encoding="utf-8") as file:
    rows = re.findall(r"^\| (\w+) \|.*\| (\d+) KiB \|$", file.read(), re.M)
allowed = {kind.lower(): 1024 * int(size) for kind, size in rows}

os.makedirs("tmp", exist_ok=True)
is_enough = True
with ThreadPoolExecutor(3) as pool:
    for kind, needs in zip(KINDS, pool.map(build_and_measure, KINDS)):
        for build, needed in needs.items():
            print(f"{build}: {kind} needs {needed} bytes, and README.md allows {allowed.get(kind)}")
            is_enough &= kind in allowed and needed <= allowed[kind]
sys.exit(0 if is_enough else "README.md doesn't give enough stack")
