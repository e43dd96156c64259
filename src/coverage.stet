// Keeps track of which transitions a campaign has sent.

import ./paths { Step }
import ./protocol { Protocol, Transition }
import ./transport { deliver }

// A state has at most one transition for each kind, so those two say which it is.
pub type Coverage { kinds_by_state: Map<Text, Set<Text>> }

// A run sent this transition's message in its state, no later than any crash.
pub spec fn was_sent(transition: Transition) -> Bool {
  any deliver(steps: steps) returned run {
    any at, step in steps {
      takes(step, transition) and (if run.crash is some(crash) { at <= crash.at })
    }
  }
}

spec fn takes(step: Step, transition: Transition) -> Bool {
  step.from == transition.from and step.message.kind == transition.kind
}

// It has gained just what the runs since then have sent.
pub spec fn Coverage.has_kept_up(self, earlier: Coverage) -> Bool {
  every each: Transition { @has(each) == (earlier.has(each) or was_sent(each)) }
}

pub fn Coverage.new() -> Coverage { Coverage { kinds_by_state: Map() } }

pub fn Coverage.add(edit self, sent: [Step]) {
  claim every each: Transition {
    @has(each) == ((old self).has(each) or any step in sent { takes(step, each) })
  }

  for at, step in sent {
    invariant every each: Transition {
      @has(each) == ((old self).has(each) or any done in 0..at { takes(sent[done], each) })
    }

    @kinds_by_state.get_or_insert(step.from, Set()).add(step.message.kind)
  }
}

pub fn Coverage.has(self, transition: Transition) -> Bool {
  @kinds_by_state.get(transition.from) is some(kinds) and kinds.has(transition.kind)
}

pub fn Coverage.unsent(self, protocol: Protocol) -> List<Transition> {
  claim every each: Transition {
    result.has(each) == (protocol.transitions.has(each) and not @has(each))
  }

  protocol.transitions.filter(each => not @has(each))
}
