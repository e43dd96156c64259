# Notes

## Open questions about the spec
None.

## Rules that must always hold
1. My target is only ever sent a legal path from the start state, even while a crash is being shrunk, and so is every prefix of what it's sent.
2. No field is ever sent with a value outside the range that I declared.
3. A shrunk sequence is never longer than the original.
4. A sequence that's called shrunk has crashed my target again, with the same bug, when it was rerun. Each of a finding's details is one that its messages gave at their last message.
5. The same seed gives me the same sequences.
6. A bug isn't lost: every bug that crashed my target has a saved finding before anything more is sent. Each of my plan's sequences that crashed is listed under just one bug, and gets a finding unless that bug already has a `shrunk` or `out_of_runs` one. A failure of my transport is never called a crash.
7. A fuzzer or a replay that was cut short never looks like one that passed. So a report says how many of my plan's sequences the time limit left out.
8. Shrinking never changes a finding's bug: its messages and its original both crashed my target with that bug.
9. No sequence is followed by more than `shrink_runs` runs of shrinking.
10. No run begins once my plan's time limit has passed.
11. Until then, my target is sent just what it would be sent with no time limit.
12. A finding that someone else saved is never written over.
13. A crash that comes just before a cancel is never lost, and its file says when the cancel may have caused it.
14. A transition is in a report's `unsent` just when no run sent it.

## Other rules
- A transport has `open` as well as `send`, since a rerun means nothing on a target that's crashed or halfway through a session.
- A field is an integer. A transport builds any payload from those.
- A rejected reply doesn't end a run, or a common bad reply would hide the crashes behind it.
- Each crash is named once, as it happens, and names are compared as exact text. An empty name is a name like any other. A replay names nothing.
- A candidate that crashes with another bug isn't rerun, and counts as one that survived.
- A finding has the detail of the rerun that confirmed it, if that crashed at its last message, and otherwise that of the crash that was rerun.
- A met bug that's left as `met_while_shrinking` or ends as `not_reproduced` isn't taken up when shrinking meets it again, even for a later sequence. It only gets another chance if one of the plan's sequences crashes with it.
- A crash that doesn't happen again is saved whole, as `not_reproduced`.
- A naming or a check that panics may lose the crash in hand.
- A transport's failure doesn't say which sequence was being sent.
- One confirming rerun makes a flaky crash `shrunk`, so a replay of its `messages` may survive on a target that isn't mended.
- A crash that can't be saved stops the fuzzer with the folder's failure, also when the folder was deleted during the campaign.
- A failure, a cancel or a deadline gives no report. Only the saved findings are left, and one that was being shrunk has just its original. That holds even if the time limit has passed too.
- A run begins when its `open` is called. A time limit of zero or less allows none, so the report has every sequence left out.
- A met bug is still waiting until its first run begins.
- A state has at most one transition for each kind of message, and the start state has at least one. A state that can't be reached is allowed, and is never visited.
- Fields with the same name share their earlier values, even across kinds of message, so that a later message often repeats an id.
- The fuzzer goes on after a crash. Only its own campaign's findings make a crash a repeat, and not those that are already in the folder.
- If a finding's name is taken, it gets `crash-SEED-INDEX.2.json`, and so on. A crash that's met while shrinking takes the next free number above that of its sequence's last finding, even if an earlier file has been deleted. So does a finding that's saved again, if its file is there and doesn't hold the very bytes that this fuzzer saved. One that can't be read counts as someone else's.
- Once the task is canceled or past its deadline, the transport isn't called again, and the fuzzer or the replay fails with `canceled`. A crash or a reply that the transport reports after that moment isn't believed, since an interrupted wait looks like silence. A crash from before then is still saved, which can hold up the cancel for up to 5 s. A deadline makes a finding `interrupted` just as a cancel does.
- Bad replies include those seen while shrinking. They aren't shrunk or saved.
- Fields are simplified one at a time, so two that have to be equal keep the value that they had.
