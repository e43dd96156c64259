// A protocol's declared state machine.

// An integer field, whose values run from `low` to `high`, including both.
pub data Field { name: Text, low: Int, high: Int }

pub data Kind { name: Text, fields: List<Field> = [] }

// In the state `from`, a message of this kind is legal, and moves the protocol to the state `to`.
pub data Transition { from: Text, kind: Text, to: Text }

pub type Protocol {
  pub readonly start: Text,
  pub readonly kinds: List<Kind>,
  pub readonly transitions: List<Transition>,
}
  claim every kind in @kinds { are_sound(kind.fields) }
  claim every i in 0..@kinds.size {
    every j in 0..i { @kinds[i].name != @kinds[j].name }
  }
  claim every transition in @transitions {
    any kind in @kinds { kind.name == transition.kind }
  }
  claim are_unambiguous(@transitions)

// No state has two transitions for one kind, so messages alone say which states they go through.
pub spec fn are_unambiguous(transitions: [Transition]) -> Bool {
  every i, each in transitions {
    every j in 0..i {
      transitions[j].from != each.from or transitions[j].kind != each.kind
    }
  }
}

pub spec fn are_sound(fields: [Field]) -> Bool {
  every i, field in fields {
    field.low <= field.high and every j in 0..i { fields[j].name != field.name }
  }
}

spec fn are_sound_kinds(kinds: [Kind]) -> Bool {
  every i, kind in kinds {
    are_sound(kind.fields) and every j in 0..i { kinds[j].name != kind.name }
  }
}

spec fn are_declared(states: [Text], kinds: [Kind], transitions: [Transition]) -> Bool {
  every each in transitions {
    states.has(each.from) and states.has(each.to) and any kind in kinds { kind.name == each.kind }
  }
}

pub type DeclarationError =
  | unknown_state(Text)
  | unknown_kind(Text)
  | repeated_kind(Text)
  | repeated_field(kind: Text, field: Text)
  | empty_range(kind: Text, field: Text)
  | repeated_transition(from: Text, kind: Text)
  | nothing_to_send

DeclarationError is Shown {
  fn text(self) -> Text {
    match self {
      :unknown_state(state) => "the state {state} isn't declared"
      :unknown_kind(kind) => "the message kind {kind} isn't declared"
      :repeated_kind(kind) => "the message kind {kind} is declared twice"
      :repeated_field(kind, field) => "{kind} has two fields named {field}"
      :empty_range(kind, field) => "the field {field} of {kind} has its low above its high"
      :repeated_transition(from, kind) => "the state {from} has two transitions for {kind}"
      :nothing_to_send => "no message is legal in the start state"
    }
  }
}

pub fn Protocol.new(
  states: [Text],
  start: Str,
  kinds: [Kind],
  transitions: [Transition],
) -> Protocol fails DeclarationError {
  claim succeeds
    == (are_sound_kinds(kinds)
      and are_declared(states, kinds, transitions)
      and are_unambiguous(transitions)
      and any each in transitions { each.from == start })
  claim if succeeds {
    result.start == start and result.kinds == kinds and result.transitions == transitions
  }

  check_kinds(kinds)
  check_transitions(states, kinds, transitions)
  if not states.any(state => state == start) { fail DeclarationError.unknown_state(start) }

  // Such a protocol would pass any amount of fuzzing, without testing anything.
  if not transitions.any(each => each.from == start) { fail DeclarationError.nothing_to_send }

  Protocol { start, kinds, transitions }
}

internal fn Protocol.fields_of(self, kind: Str) -> [Field] {
  claim any each in @kinds { each.name == kind and each.fields == result }

  at = @kinds.find_where(each => each.name == kind) else panic("the message kind isn't declared")
  @kinds[at].fields
}

fn check_kinds(kinds: [Kind]) fails DeclarationError {
  claim succeeds == are_sound_kinds(kinds)

  for at, kind in kinds {
    if kinds[..at].any(earlier => earlier.name == kind.name) { fail :repeated_kind(kind.name) }
    check_fields(kind)
  }
}

fn check_fields(kind: Kind) fails DeclarationError {
  claim succeeds == are_sound(kind.fields)

  for at, field in kind.fields {
    if field.low > field.high { fail :empty_range(kind.name, field.name) }
    if kind.fields[..at].any(earlier => earlier.name == field.name) {
      fail :repeated_field(kind.name, field.name)
    }
  }
}

fn check_transitions(states: [Text], kinds: [Kind], transitions: [Transition])
    fails DeclarationError {
  claim succeeds == (are_declared(states, kinds, transitions) and are_unambiguous(transitions))

  for at, transition in transitions {
    Transition { from, kind, to } = transition
    if not states.has(from) { fail :unknown_state(from) }
    if not states.has(to) { fail :unknown_state(to) }
    if not kinds.any(each => each.name == kind) { fail :unknown_kind(kind) }

    // With two, nothing would say which state the target is in after that message.
    if transitions[..at].any(earlier => earlier.from == from and earlier.kind == kind) {
      fail :repeated_transition(from, kind)
    }
  }
}
