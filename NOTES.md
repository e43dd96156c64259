# Notes

## Open questions about the spec
None.

## Rules that must always hold
1. My target is only ever sent a legal path from the start state, even while a crash is being shrunk, and so is every prefix of what it's sent.
2. No field is ever sent with a value outside the range that I declared.
3. A shrunk sequence is never longer than the original, and has crashed my target again, with its bug, when it was rerun.
4. Shrinking never changes a finding's bug. Its messages and its original each crashed my target with that bug at their last message, and gave the detail that the finding has for them.
5. The same seed gives me the same sequences.
6. A bug isn't lost: every bug that crashed my target has a saved finding before anything more is sent, even if a cancel comes just after the crash. Its file then says that the cancel may have caused it.
7. Each of my plan's sequences that crashed is listed under just one bug, and gets a finding unless that bug already has a `shrunk` or `out_of_runs` one. A failure of my transport is never called a crash.
8. A finding that someone else saved is never written over.
9. A fuzzer or a replay that was cut short never looks like one that passed. So a report says how many of my plan's sequences the time limit left out.
10. A transition is in a report's `unsent` just when no run sent it.
11. No sequence is followed by more than `shrink_runs` runs of shrinking.
12. No run begins once my plan's time limit has passed, and until then my target is sent just what it would be sent with no limit.

## Other rules
**Protocols and runs**
- A field is an integer. A transport builds any payload from those.
- A state that can't be reached is allowed, and is never visited.
- Fields with the same name share their earlier values, even across kinds of message, so that a later message often repeats an id.
- A rejected reply doesn't end a run, or a common bad reply would hide the crashes behind it. Bad replies include those seen while shrinking, and aren't shrunk or saved.
- A run begins when its `open` is called. A time limit of zero or less allows none.

**Bugs and shrinking**
- Each crash is named once, as it happens, and an empty name is a name like any other. A replay names nothing.
- A candidate that crashes with another bug isn't rerun, and counts as one that survived.
- A finding has the detail of the rerun that confirmed it, if that crashed at its last message, and otherwise that of the crash that was rerun.
- A met bug that's left as `met_while_shrinking` or ends as `not_reproduced` isn't taken up when shrinking meets it again, even for a later sequence. It only gets another chance if one of the plan's sequences crashes with it.
- Fields are simplified one at a time, so two that have to be equal keep the value that they had.

**Files**
- A finding that needs a free name takes the next free number above the last that its sequence took, even if an earlier file has been deleted. A file counts as someone else's if it can't be read, or doesn't hold the very bytes that this fuzzer saved.
- A crash that can't be saved stops the fuzzer with the folder's failure. A folder that's deleted during a campaign isn't made again.

**Stopping early**
- A failure, a cancel or a deadline gives no report, even if the time limit has passed too. Only the saved findings are left, and one that was being shrunk has just its original.
- A deadline counts as a cancel. After either, the transport isn't called again, and what it then reports isn't believed. Saving a crash from before then can hold up the cancel for up to 5 s.
