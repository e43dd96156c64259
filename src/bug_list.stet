// Sums up a campaign by its bugs.

import ./findings { Finding }

pub data FoundBug {
  name: Text,
  // The plan's sequences that crashed with it, ascending. There are none if only shrinking met it.
  sequences: List<Size> = [],
  file: Text,  // That of the finding that settled it, or else of its first.
}

pub spec fn are_distinct(bugs: [FoundBug]) -> Bool {
  every i, bug in bugs {
    every j, other in bugs { i == j or bug.name != other.name }
  }
}

// Returns one for each name, in the order of the findings. `crashes` has the bug of each sequence
// that crashed, by its index.
pub fn list_bugs(findings: [Finding], crashes: Map<Size, Text>) -> List<FoundBug> {
  claim are_distinct(result)
  claim every bug in result {
    every index: Size { bug.sequences.has(index) == (crashes.get(index) == bug.name) }
  }

  claim every _, name in crashes {
    any bug in result { bug.name == name }
  }

  var bugs = Map<Text, FoundBug>()
  for finding in findings {
    invariant every name, bug in bugs { bug.name == name and bug.sequences.is_empty() }

    edit bug = bugs.get_or_insert(finding.bug, FoundBug { name: finding.bug, file: finding.file })
    if finding.status.settles_bug() { bug.file = finding.file }
  }

  for index, name in crashes {
    invariant every key, bug in bugs {
      bug.name == key and every other: Size {
        bug.sequences.has(other) == (crashes.get(other) == key and not _rest.has(other))
      }
    }

    invariant every other, key in crashes { _rest.has(other) or bugs.has(key) }

    edit bug = bugs.get(name) else panic("every bug has a finding")
    bug.sequences.push(index)
  }

  bugs.values()
}
