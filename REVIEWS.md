# Reviews
Nothing below is still open. Bugs 1 to 3 are fixed, as far as README.md says that they can be. Question 1 led to its advice on probing a target, and question 2 to the report's `unsent`. The owner settled questions 3 to 5 with no change in behavior.

## 2027-01-07, of 23f4714
I called the package from a project that had added it, with a real clock and disk. These all went as they should:
- Both of README.md's examples, a release of the first, and the demo run twice into one folder.
- Seeds, fields and time limits at the ends of their ranges, empty names, and a detail with control characters, read back from its file. 200 seeds gave 40,000 different sequences.
- Crashes with a known smallest sequence, including one that needs two equal ids, and protocols of up to 51,200 transitions.
- Eight processes with one seed and one folder, which kept all 1,016 findings. SIGTERM, SIGINT and SIGKILL while shrinking.
- A folder that's a link or a file, and a finding's name that's taken by a dangling link, a folder or a file cut short.

### Bug 1: one fuzzer overwrites another's finding, if a file is moved away during shrinking
**Input.** One state, and one kind, `set`, with `v` from 0 to 1000. Two fuzzers share a folder, each with `Plan { seed: 5, sequences: 1, length: 1 }`. When `v` is 900 or more, A's target crashes with `overflow` and B's with `assert`. A's `open` takes 300 ms.
1. Start A. After 0.6 s it has saved crash-5-0.json, and is shrinking.
2. Move that file to another folder, as someone who collects new crashes would.
3. Run B to its end. It saves and reports crash-5-0.json, `shrunk`, `assert`.
4. Let A finish.

**Right answer.** B's finding is still on the disk. NOTES.md says "A saved finding is never replaced by another", and rule 6 that a bug isn't lost.

**What it did.** The folder's only file is crash-5-0.json, with A's `overflow`. No file has `assert`. Both fuzzers succeeded, and B's report names a file that holds another bug.

### Bug 2: a campaign can work on long after its time limit, and so lose its report to a deadline
**Input.** 40 states, s0 to s39, starting at s0, and 256 kinds, k0 to k255, each with `v` from 0 to 65535. In state i, kind j leads to state (i + j) % 40, and the transitions are listed by state and then by kind. The target adds up a run's values, and at `k7` with `v` = 65535 it crashes with `overflow with TOTAL bytes queued`. It never waits, and there's no naming. The plan is `Plan { seed: 2, length: 1000, time_limit: 10s }`.

**Right answer.** The report comes just after 10 s. README.md and the ticket allow an overrun of "the run that's under way and the saves that follow", which take milliseconds here, and README.md says to leave room for just those before a deadline.

**What it did.** The last run began at 9.999 s and the last file was written at 10.0 s, but the report came at 21.1 s, with about 2,100 findings left as `met_while_shrinking`. With a deadline of 15 s around the call, it failed with `canceled` and gave no report, which is what the time limit was added to prevent.

Seeds 1 and 3 came back at 15.4 s and 14.0 s. Which sequence is cut depends on the machine's speed, so try a few. With 100 states and 10 kinds, the two plans that I tried overran by 22 ms or less. Another target, which crashed at the 500th message and quoted the total, overran a limit of 5 s by 2.5 s.

### For the owner to decide
1. **Should a crash that follows a run's last reply be found?** With a `quit` that leads to a state with no way out, and a target that answers it and then dies, the default plan for seed 1 killed the target 42 times and reported no finding. Only `send` can report a crash, and the next `open` restarts the target without a word. A transport can only catch it by probing the target inside `send`, and README.md's advice on transports doesn't say so.
2. **Should the report say which transitions were never sent?** Take a handshake of 8 steps, where every state also allows a `reset` to the start and two harmless queries. The default plan never sends step 8 for 49 of the seeds 1 to 100. With seed 1 and a target that always crashes there, the report is a clean pass. With no `reset` and ten queries, 85 seeds miss it. A `length` of 1,000 reached it in both protocols, for each of 20 seeds, but nothing tells a user to raise it.

## 2027-01-07, a second review, of c74ecf4
I looked where the review above didn't, again from a project that had added the package. The code hasn't changed since, so its bugs and questions still stand. These went as they should:
- A real child process as the target, which aborts before or after its reply, and a release of that program. A session with a `cleanup`, which could hold up a save, doesn't build.
- A finding of 500,000 messages with a 20 MB detail, read back from its file and replayed.
- 32 tasks in one process with one seed and one real folder, which kept all 96 findings, and folders that can't be made or written to.
- The scripted target from a user's tests: 15 equal triggers, none, two bugs that tie, a spared run, and two fuzzers at once. A longer `length` only extends a seed's sequences.
- Crashes that need 4,096 and 65,536 messages. Shrinking the first took 0.9 s with one transition, and 34 s with 10,240. That's 17 ms a run, which a real target would hide.

### Bug 3: Ctrl-C is taken for a crash, if the target is the fuzzer's child
**Input.** One state, and one kind, `set`, with `v` from 0 to 1000. The target is a small C program that answers each line with `ok`, and never crashes.
- `open` starts it by `exec.start`, with `input: :socket_pair` and the default process group, and the session holds the child.
- `send` is that of demo/main.stet, on that socket.
- `main` runs `Plan { seed: 5, sequences: 100_000 }` inside `sockets.until_signal([:int, :term], 10s, …)`.

Start it in a process group of its own. After 50 to 100 ms, send SIGINT to that group, as a terminal does at Ctrl-C.

**Right answer.** It fails with `canceled`, and the folder is empty, since no message crashed the target. README.md says that a cancel "is never taken for a crash", and NOTES.md that a crash that the transport reports after a cancel isn't believed.

**What it did.** In 324 of 600 tries it saved a finding before it failed, such as crash-5-88.json, `unfinished`, `it hung up`. Nothing tells that from a real crash whose shrinking was cut short. A loop of 50-message replays, stopped in the same way, got a successful replay with a `crash` in 51 of 100 tries, and exited with 0.

It also happens when the fuzzer is signaled before its target: SIGTERM to the fuzzer and then to the group left a finding in 102 of 300 tries. With a target that takes 1 ms for each reply, Ctrl-C left one in 19 of 300. I saw none when only the fuzzer was signaled (200 tries), or when the child had `group: :new_group` (600).

### More for the owner to decide
3. **Should a crash be saved even if the naming panics?** README.md says that a naming mustn't panic. With `detail => detail[..20]` and a crash whose detail was `overflow`, the program stopped and the folder was empty. A check that read the first byte of an empty reply did the same, one message before the target would have crashed. Neither panic says which sequence was being sent, and odd details and replies are just what a fuzzer brings out.
4. **Should a transport's failure say which sequence was being sent?** I had `v` = 777 take a device off the bus, so that `send` failed with `the serial port is gone`. That text was all that was left: no file, index or messages. It isn't a crash by NOTES.md's rules, but a user has to log from their own transport to learn what did it.
5. **Should README.md tell users to replay a flaky bug's `original` too, and many times?** It says to try a mended target by replaying `messages`. I gave each `v` of 900 or more one chance in ten of crashing the target. For each of the seeds 1 to 20 the bug ended as `shrunk`, but its `messages` crashed the unmended target in only 8% to 21% of replays, against 10% to 75% for its `original`. So one replay usually looks like a cure.
