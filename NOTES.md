# Notes

## Open questions about the spec
- **How does the target get back to its start state?** The spec names only the action that sends a message, but a rerun means nothing on a target that's crashed or halfway through a session. So a transport has a second action, `open`, which is called before every run.
- **What follows when the check rejects a reply?** The spec only shrinks and saves crashes. So a rejection is reported, and the run goes on, or a common bad reply would hide the crashes behind it.
- **Does a shrunk sequence have to crash in the same way?** The spec says "still crashes", so any crash counts. One bug can then shrink into another, so the original is saved beside it.
- **What if a crash doesn't happen again?** No sequence is then known to "still crash when rerun". It's saved whole, and marked as not reproduced.
- **What if the rerun crashes sooner?** That counts as crashing again, since a target that dies slowly is noticed at a different message each time. So one fluke at the first message can get a sequence called `shrunk`, with the fluke's detail, though the rest of it wasn't sent again. Asking for the same position would mark some real crashes as not reproduced.
- **Which crashes have to be kept?** The spec saves one sequence for each that crashes. So the original and the smallest are kept, and the crashes of the candidates between them aren't, even if one was another bug.
- **What if a crash can't be saved?** The fuzzer stops with the folder's failure. That names the file, `crash-SEED-INDEX.json`, so `sequence` can make the messages again, but the crash's detail is gone. That also happens if the folder is deleted during a campaign.
- **What's left when the fuzzer is stopped?** After a failure, a cancel or a deadline, there are only the saved findings. The bad replies are lost, and a crash that was being shrunk keeps just its original. So a campaign that's ended by a time limit gives no report. It could return a partial one.
- **What can a field hold?** The spec speaks of ranges, so a field is an integer. A transport builds any payload from those.

## Rules that must always hold
1. My target is only ever sent a legal path from the start state, even while a crash is being shrunk, and so is every prefix of what it's sent.
2. No field is ever sent with a value outside the range that I declared.
3. A shrunk sequence is never longer than the original.
4. A sequence that's called shrunk has crashed my target again when it was rerun.
5. The same seed gives me the same sequences.
6. A crash of one of my plan's sequences isn't lost, and a failure of my transport is never called a crash.
7. A fuzzer or a replay that was cut short never looks like one that passed.

## Other rules
- A state has at most one transition for each kind of message, and the start state has at least one. A state that can't be reached is allowed, and is never visited.
- Fields with the same name share their earlier values, even across kinds of message, so that a later message often repeats an id.
- The fuzzer goes on after a crash, and doesn't merge findings that shrink to the same sequence.
- A saved finding is never replaced by another. If its name is taken, it gets `crash-SEED-INDEX.2.json`, and so on.
- Once the task is canceled or past its deadline, the transport isn't called again, and the fuzzer or the replay fails with `canceled`. A crash or a reply that the transport reports after that moment isn't believed, since an interrupted wait looks like silence. A crash from before then is still saved, which can hold up the cancel for up to 5 s.
- Bad replies include those seen while shrinking. They aren't shrunk or saved.
- Fields are simplified one at a time, so two that have to be equal keep the value that they had.
