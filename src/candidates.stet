// Makes smaller sequences from a legal one, each of which is legal too.

import ./paths { Step, is_legal, last_state, next_state }
import ./protocol { Field, Protocol }

// Drops the steps from `start` up to `end`. Any later message that's no longer legal where it
// stands goes too, so dropping an `open` also drops its `close`.
pub fn without(protocol: Protocol, steps: [Step], start: Size, end: Size) -> List<Step> {
  proved require is_legal(protocol, steps)
  require start < end <= steps.size
  claim is_legal(protocol, result) and result.size <= steps.size - (end - start)

  var kept = copy steps[..start]
  for at in end..steps.size {
    message = steps[at].message
    from = last_state(protocol, kept)
    to = next_state(protocol, from, message.kind) else continue
    kept.push(Step { from, message, to })
  }

  kept
}

// Gives one field of one message another value.
pub fn with_value(
  protocol: Protocol,
  steps: [Step],
  at: Size,
  field: Field,
  value: Int,
) -> List<Step> {
  proved require is_legal(protocol, steps) and at < steps.size
  proved require has_field(protocol, steps[at].message.kind, field)
    and field.low <= value <= field.high
  claim is_legal(protocol, result) and result.size == steps.size
  claim result[at].message.kind == steps[at].message.kind
    and result[at].message.fields.get(field.name) == value

  var changed = copy steps
  changed[at].message.fields[field.name] = value
  changed
}

pub spec fn has_field(protocol: Protocol, kind: Str, field: Field) -> Bool {
  any each in protocol.kinds { each.name == kind and each.fields.has(field) }
}
