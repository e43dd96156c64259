// The large protocol that the scripts share.

import seqfuzz { Field, Kind, Protocol, Transition }

// Every kind of message has this field, is legal in every state, and moves as many states around a
// ring as its number.
pub fn ring(state_count: Size, kind_count: Size, field: Field) -> Protocol {
  states = List.filled_by(state_count, state => "s{state}")
  kinds = List.filled_by(kind_count, kind => Kind { name: "k{kind}", fields: [field] })
  transitions = List.filled_by(state_count * kind_count, at => {
    (state, kind) = (at / kind_count, at % kind_count)
    Transition { from: states[state], kind: "k{kind}", to: states[(state + kind) % state_count] }
  })

  Protocol.new(states, "s0", kinds, transitions)
}
