// Keeps track of which transitions a campaign has sent.

import ./paths { Step }
import ./protocol { Protocol, Transition }

// A state has at most one transition for each kind, so those two say which it is.
pub type Coverage { kinds_by_state: Map<Text, Set<Text>> }

pub fn Coverage.new() -> Coverage { Coverage { kinds_by_state: Map() } }

pub fn Coverage.add(edit self, sent: [Step]) {
  for step in sent {
    @kinds_by_state.get_or_insert(step.from, Set()).add(step.message.kind)
  }
}

pub fn Coverage.has(self, transition: Transition) -> Bool {
  @kinds_by_state.get(transition.from) is some(kinds) and kinds.has(transition.kind)
}

pub fn Coverage.unsent(self, protocol: Protocol) -> List<Transition> {
  protocol.transitions.filter(each => not @has(each))
}
