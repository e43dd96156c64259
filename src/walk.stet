// Walks random paths through a protocol.

import random { Rng }
import ./mutate { mutated, simplest_value }
import ./paths { Message, Step, fits, is_legal, last_state, state_after }
import ./protocol { Field, Protocol, are_sound }

// The values that a sequence has used so far, by their field's name. Kinds of message that have a
// field of the same name share its values, so that a `close` can name the id of an earlier `open`.
type History = Map<Text, List<Int>>

// Returns one of a seed's sequences. Each has a generator of its own, so it doesn't depend on the
// others, or on what the target did with them.
pub fn walk(protocol: Protocol, seed: Int, index: Size, length: Size) -> List<Step> uses nothing {
  claim is_legal(protocol, result)

  // It only stops short in a state that has no way out.
  claim result.size <= length
  claim result.size == length or every each in protocol.transitions {
    each.from != state_after(protocol, result, result.size)
  }

  var rng = random.stream(seed, index), history = History(), steps = List<Step>()
  weights = choose_weights(protocol, edit rng)
  while steps.size < length {
    from = last_state(protocol, steps)
    at = choose_exit(protocol, from, weights, edit rng) else break
    transition = protocol.transitions[at]
    fields = choose_values(protocol.fields_of(transition.kind), edit history, edit rng)
    steps.push(Step { from, message: Message { kind: transition.kind, fields }, to: transition.to })
  }

  steps
}

// With even odds, a walk would never send one message many times in a row, and would soon take any
// `quit`. So each sequence favors some transitions over others, by up to 512 to 1, and one that
// leads to a dead end is 32 times rarer.
fn choose_weights(protocol: Protocol, edit rng: Rng) -> List<u16> {
  live_states = Set.of(protocol.transitions.map(each => each.from))
  protocol.transitions.map(
    each => u16(if live_states.has(each.to) { 32 } else { 1 }) << rng.below(10)
  )
}

// Returns the position of a transition that leaves this state, with odds in proportion to its
// weight.
fn choose_exit(protocol: Protocol, state: Str, weights: [u16], edit rng: Rng) -> Size? {
  claim if result is some(at) {
    at < protocol.transitions.size and protocol.transitions[at].from == state
  } else {
    every each in protocol.transitions { each.from != state }
  }

  var chosen: Size? = none, total = 0
  for at, transition in protocol.transitions {
    if transition.from != state { continue }
    total += weights[at]
    if chosen is none or rng.below(total) < weights[at] { chosen = at }
  }

  chosen
}

fn choose_values(fields: [Field], edit history: History, edit rng: Rng) -> Map<Text, Int> {
  proved require are_sound(fields)
  claim fits(fields, result)

  var values = Map<Text, Int>()
  for field in fields {
    edit used = history.get_or_insert(field.name, [])
    value = mutated(field, recall(used, edit rng) else simplest_value(field), edit rng)
    used.push(value)
    values[field.name] = value
  }

  values
}

// Half of the time this is the latest value, and otherwise it's any of them.
fn recall(used: [Int], edit rng: Rng) -> Int? {
  if used.is_empty() { return none }
  used[if rng.below(2) == 0 { used.size - 1 } else { rng.below(used.size) }]
}
