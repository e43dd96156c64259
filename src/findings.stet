// The record of a crash, and the file that it's saved in.

import grants
import io
import json { Json }
import tasks
import ./paths { Message }

pub type Status =
  | shrunk  // `messages` crashed the target again when it was rerun.
  | not_reproduced  // No rerun confirmed the original's crash, so it wasn't shrunk.
  | unfinished  // The fuzzer stopped before it had finished shrinking. Only a file can say this.
  // A run that was shrinking another crash met a new bug, which hasn't been shrunk.
  | met_while_shrinking
  | out_of_runs  // Shrinking needed more runs or time than the plan allows.
  // A cancel came so soon after the crash that it may have caused it. Only a file can say this.
  | interrupted

// The bug has had its turn at being shrunk.
pub fn Status.settles_bug(self) -> Bool { self is (:shrunk | :out_of_runs) }

pub data Finding {
  seed: Int,
  index: Size,  // Which of the seed's sequences crashed, or was being shrunk.
  status: Status,
  bug: Text = "",  // It's empty in a file that was saved before bugs had names.
  // The smallest sequence known to crash. Until a rerun confirms one, that's the original.
  messages: List<Message>,
  detail: Text,
  original: List<Message>,  // What was sent, up to the message that first crashed the target.
  original_detail: Text,
  file: Text = "",  // Its name in the folder. The file itself leaves this out.
}

pub Finding is Json {
  is_saved = true
  skip file
}

// Saves a finding under a name that isn't taken, since a file from an earlier run of this seed may
// be the only record of another crash. It takes the next free number above `last_number`, and
// sets `last_number` to it.
pub fn save_new(edit finding: Finding, folder: grants.Writable, edit last_number: Size) {
  claim identical(finding, Finding { ..old finding, file: finding.file })
  claim never uses files except [grants.Writable.save_new]
  claim before grants.Writable.save_new(_, name, data) {
    is_file_of(Finding { ..old finding, file: name }, name, data)
  }

  claim if succeeds {
    any grants.Writable.save_new(_, name, data) returned _ { is_file_of(finding, name, data) }
  }

  take_free_name(edit finding, folder, edit last_number)
}

// `save_again` calls this and not `save_new`, which in claims stands for a crash's first save.
fn take_free_name(edit finding: Finding, folder: grants.Writable, edit last_number: Size) {
  stem = "crash-{finding.seed}-{finding.index}"
  loop {
    last_number += 1
    finding.file = if last_number == 1 { "{stem}.json" } else { "{stem}.{last_number}.json" }

    // `busy` means that another fuzzer is taking this name right now.
    folder.save_new(finding.file, contents(finding)) catch io.Error { reason: :exists
        | :busy, .. } {
      continue
    }

    return
  }
}

// Saves a finding in place of `earlier`, which is how it was first saved. If someone else has put
// something under that name since, it takes a free name as `save_new` does. It returns the finding,
// with the file that it's now in.
pub fn save_again(
  take finding: Finding,
  earlier: Finding,
  folder: grants.Writable,
  edit last_number: Size,
) -> Finding {
  claim if succeeds {
    identical(result, Finding { ..old finding, file: result.file })
  }

  claim never uses files except [files.read, grants.Writable.save, grants.Writable.save_new]
  claim before grants.Writable.save_new(_, name, data) {
    is_file_of(Finding { ..old finding, file: name }, name, data)
  }

  // It only writes over a file that it has just seen to hold what it saved there.
  claim before grants.Writable.save(_, name, data) {
    is_file_of(old finding, name, data)
      and last grants.Readable.read(_, name) returned held
      and held == contents(earlier).bytes
  }

  claim if succeeds {
    (any grants.Writable.save(_, name, data) returned _ { is_file_of(result, name, data) })
      or any grants.Writable.save_new(_, name, data) returned _ { is_file_of(result, name, data) }
  }

  loop {
    {
      match look_at(finding.file, contents(earlier), folder) {
        :unchanged => folder.save(finding.file, contents(finding))
        :missing => folder.save_new(finding.file, contents(finding))
        :taken => break
      }
    } catch e {
      if e.reason is :exists { break }
      if e.reason is not :busy { fail e }

      // Another fuzzer is trying this name, and will let go of it if it finds that it's taken.
      _ = tasks.sleep(10ms)  // If this is canceled, the next save fails and says so.
      continue
    }

    return finding
  }

  take_free_name(edit finding, folder, edit last_number)
  finding
}

// What has become of a file since it was saved.
type Fate = unchanged | missing | taken

// What can't be read may be someone else's, such as a folder or another user's finding.
fn look_at(file: Str, saved: Str, folder: grants.Writable) -> Fate {
  held = folder.readable.read(file, max_bytes: saved.size) catch e {
    return if e.reason is :missing { :missing } else { :taken }
  }

  if held == saved.bytes { :unchanged } else { :taken }
}

spec fn is_file_of(finding: Finding, name: Str, data: [u8]) -> Bool {
  name == finding.file and data == contents(finding).bytes
}

fn contents(finding: Finding) -> Text { json.pretty(json.encode(finding)) + "\n" }
