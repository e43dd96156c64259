// Messages, and what it means for a sequence of them to be a legal path through a protocol.

import json { Json }
import ./protocol { Field, Protocol }

pub data Message { kind: Text, fields: Map<Text, Int> = Map() }

pub Message is Json

Message is Shown {
  fn text(self) -> Text {
    if @fields.is_empty() { return @kind }
    "{@kind}({@fields.map((name, value) => "{name}={value}").join(", ")})"
  }
}

// A message, with the states that the protocol is in before and after it.
pub data Step { from: Text, message: Message, to: Text }

// The steps begin at the start state and join up, and the protocol declares each of them.
pub spec fn is_legal(protocol: Protocol, steps: [Step]) -> Bool {
  every i, step in steps {
    step.from == state_after(protocol, steps, i)
      and is_declared(protocol, step)
      and is_in_range(protocol, step.message)
  }
}

pub spec fn state_after(protocol: Protocol, steps: [Step], count: Int) -> Text {
  if 0 < count <= steps.size { steps[count - 1].to } else { protocol.start }
}

pub spec fn is_declared(protocol: Protocol, step: Step) -> Bool {
  any each in protocol.transitions {
    each.from == step.from and each.kind == step.message.kind and each.to == step.to
  }
}

pub spec fn is_in_range(protocol: Protocol, message: Message) -> Bool {
  any kind in protocol.kinds {
    kind.name == message.kind and fits(kind.fields, message.fields)
  }
}

// Each declared field has a value in its range, and there are no others.
pub spec fn fits(fields: [Field], values: Map<Text, Int>) -> Bool {
  (every field in fields {
    values.get(field.name) is some(value) and field.low <= value <= field.high
  })
    and every name, _ in values {
      any field in fields { field.name == name }
    }
}

pub spec fn carries(steps: [Step], messages: [Message]) -> Bool {
  steps.size == messages.size and every i, step in steps { identical(step.message, messages[i]) }
}

pub spec fn is_path(protocol: Protocol, messages: [Message]) -> Bool {
  any path: List<Step> { is_legal(protocol, path) and carries(path, messages) }
}

pub proof fn prefixes_are_legal(protocol: Protocol, steps: [Step], size: Size) {
  require is_legal(protocol, steps), size <= steps.size
  claim is_legal(protocol, steps[..size])
}

// `at` is the message's position, counting from 0.
pub data IllegalMessage { at: Size, reason: Illegality }

pub type Illegality =
  | no_transition(from: Text, kind: Text)
  | missing_field(Text)
  | unknown_field(Text)
  | out_of_range(Text)

IllegalMessage is Shown {
  fn text(self) -> Text {
    match @reason {
      :no_transition(from, kind) => "message {@at} is {kind}, which isn't legal in the state {from}"
      :missing_field(name) => "message {@at} lacks the field {name}"
      :unknown_field(name) => "message {@at} has a field {name} that isn't declared"
      :out_of_range(name) => "message {@at} has its field {name} out of range"
    }
  }
}

// Follows messages from the start state, and fails at the first that the protocol doesn't allow.
pub fn trace_path(protocol: Protocol, messages: [Message]) -> List<Step> fails IllegalMessage {
  claim if succeeds { is_legal(protocol, result) and carries(result, messages) }
  claim if fails { not is_path(protocol, messages) }

  var steps = List<Step>()
  for at, message in messages {
    // A legal path that carries these messages can only go through the same states.
    invariant every path: List<Step> {
      if is_legal(protocol, path) and carries(path, messages) {
        state_after(protocol, path, at) == state_after(protocol, steps, at)
      }
    }

    from = last_state(protocol, steps)
    to = next_state(protocol, from, message.kind)
      else fail IllegalMessage { at, reason: :no_transition(from, message.kind) }
    if misfit(protocol.fields_of(message.kind), message.fields) is some(reason) {
      fail IllegalMessage { at, reason }
    }

    steps.push(Step { from, message, to })
  }

  steps
}

pub fn messages_of(steps: [Step]) -> List<Message> {
  claim carries(steps, result)

  steps.map(step => step.message)
}

pub fn last_state(protocol: Protocol, steps: [Step]) -> Text {
  if steps.last() is some(step) { step.to } else { protocol.start }
}

pub fn next_state(protocol: Protocol, from: Str, kind: Str) -> Text? {
  protocol.transitions.first_where(each => each.from == from and each.kind == kind)?.to
}

fn misfit(fields: [Field], values: Map<Text, Int>) -> Illegality? {
  claim (result is none) == fits(fields, values)

  for field in fields {
    value = values.get(field.name) else return :missing_field(field.name)
    if not (field.low <= value <= field.high) { return :out_of_range(field.name) }
  }

  for name, _ in values {
    if not fields.any(field => field.name == name) { return :unknown_field(name) }
  }

  none
}
