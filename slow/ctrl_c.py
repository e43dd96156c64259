#!/usr/bin/env python3
# Sends SIGINT to a fuzzer and its child target at once, as a terminal does at Ctrl-C. The target
# never crashes, so nothing may be left that looks like a real crash.
#
# Run it alone, from the project's top. On an overloaded machine a signal can take longer than a
# save to become a cancel, which is the limit that README.md gives for this rule.
import collections, concurrent.futures, json, os, pathlib, signal, subprocess, tempfile, time

TRIES = 200


# Returns what the program printed after the signal, and the status of each file that it left.
def interrupt(command, delay):
    with tempfile.TemporaryDirectory() as folder:
        fuzzer = subprocess.Popen(
            command, cwd=folder, stdout=subprocess.PIPE, text=True, start_new_session=True
        )
        assert fuzzer.stdout.readline() == "started\n"
        time.sleep(delay)
        os.killpg(fuzzer.pid, signal.SIGINT)
        printed, _ = fuzzer.communicate()
        files = pathlib.Path(folder).glob("crashes/*")
        return (printed.strip(), *(json.loads(file.read_text())["status"] for file in files))


def expect_only(allowed, command):
    delays = [0.05 + 0.05 * turn / TRIES for turn in range(TRIES)]
    with concurrent.futures.ThreadPoolExecutor(2) as pool:
        endings = collections.Counter(pool.map(lambda delay: interrupt(command, delay), delays))
    print(endings)
    assert set(endings) <= allowed


with tempfile.TemporaryDirectory() as work:
    program = f"{work}/parent"
    subprocess.run(["stet", "build", "slow/parent.stet", "-o", program], check=True)
    expect_only({("canceled",), ("canceled", "interrupted")}, [program])
    expect_only({("canceled",)}, [program, "replay"])
