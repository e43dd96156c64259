// Searches for a smaller sequence that crashes the target, by dropping and simplifying messages. It
// only chooses the candidates. Its caller runs each one, and then adopts it or rejects it.
//
// Nested loops around a closure would be shorter, but a closure's invariants can't speak of the
// runs that it makes, so nothing could be proved about those.

import ./candidates { has_field, with_value, without }
import ./mutate { magnitude_bits, simplest_value }
import ./paths { Step, is_legal }
import ./protocol { Field, Protocol }

pub type Search {
  pub readonly protocol: read Protocol,
  pub readonly best: List<Step>,
  bulk_before_round: Int,
  pass: Pass,
}
  claim @can_go_on_from(@best)

// A round makes these passes in order.
type Pass = chunks(Chunks) | loops(Loops) | fields(Fields)

pub spec fn Search.can_go_on_from(self, steps: [Step]) -> Bool {
  is_legal(@protocol, steps) and if @pass is :fields(fields) { fields.fits(@protocol, steps) }
}

pub fn Search.new(protocol: Protocol, take original: List<Step>) -> Search {
  proved require is_legal(protocol, original)

  bulk_before_round = bulk(original)
  Search { protocol, bulk_before_round, pass: :chunks(Chunks.new(original)), best: original }
}

// Returns none once a whole round has gained nothing.
pub fn Search.next_candidate(edit self) -> List<Step>? {
  claim identical(@protocol, old @protocol) and identical(@best, old @best)
  claim if result is some(candidate) { @can_go_on_from(candidate) and candidate.size <= @best.size }

  loop {
    match edit @pass {
      :chunks(chunks) => {
        if chunks.candidate(@protocol, @best) is some(candidate) { return candidate }
        @pass = :loops(Loops {})
      }
      :loops(loops) => {
        if loops.candidate(@protocol, @best) is some(candidate) { return candidate }
        @pass = :fields(Fields {})
      }
      :fields(fields) => {
        if fields.candidate(@protocol, @best) is some(candidate) { return candidate }
        bulk_now = bulk(@best)
        if bulk_now >= @bulk_before_round { return none }
        @bulk_before_round = bulk_now
        @pass = :chunks(Chunks.new(@best))
      }
    }
  }
}

// The first `size` steps of the latest candidate crashed the target. After a drop, the same place
// is tried again.
pub fn Search.adopt(edit self, take candidate: List<Step>, size: Size) {
  proved require @can_go_on_from(candidate)

  candidate.truncate(size)
  @best = candidate
  if edit @pass is :fields(fields) { fields.narrow(did_crash: true) }
}

pub fn Search.reject(edit self) {
  match edit @pass {
    :chunks(chunks) => chunks.move_on()
    :loops(loops) => loops.move_on()
    :fields(fields) => fields.narrow(did_crash: false)
  }
}

// Counts the messages and the bits in their values. Only a round that lowers this earns another,
// since two fields that must stay close to each other could otherwise creep down from 2^63 a few at
// a time.
fn bulk(steps: [Step]) -> Int {
  steps.sum(step => 1 + step.message.fields.values().sum(magnitude_bits))
}

// Drops chunks whose sizes are powers of two, from the largest down to single messages.
type Chunks { size: Size, start: Size = 0 }

fn Chunks.new(best: [Step]) -> Chunks { Chunks { size: (1 << best.size.bit_width()) / 2 } }

fn Chunks.candidate(edit self, protocol: Protocol, best: [Step]) -> List<Step>? {
  proved require is_legal(protocol, best)

  while @size > 0 {
    if @start + @size <= best.size { return without(protocol, best, @start, @start + @size) }
    self = Chunks { size: @size / 2 }
  }

  none
}

// Chunks overlap by half, so that every pair of neighbors gets a turn.
fn Chunks.move_on(edit self) { @start += @size.ceil_div(2) }

// Drops each stretch that comes back to the state where it began, which chunks only fit by luck.
type Loops { start: Size = 0 }

fn Loops.candidate(edit self, protocol: Protocol, best: [Step]) -> List<Step>? {
  proved require is_legal(protocol, best)

  while @start < best.size {
    // Loops of one or two messages have been tried as chunks.
    if loop_size(best[@start..]) is some(size) and size > 2 {
      return without(protocol, best, @start, @start + size)
    }

    @start += 1
  }

  none
}

fn Loops.move_on(edit self) { @start += 1 }

// How many of these steps it takes to come back to the state that they began in.
fn loop_size(steps: [Step]) -> Int? {
  steps.find_where(step => step.to == steps[0].from).map(at => at + 1)
}

// Simplifies each field of each message in turn. It has begun on `fields_begun` of those of the
// message at `at`.
type Fields { at: Size = 0, fields_begun: Size = 0, bisection: Bisection? = none }

// A simpler value may crash the target sooner, and so cut off the message that's in hand.
spec fn Fields.fits(self, protocol: Protocol, steps: [Step]) -> Bool {
  if @bisection is some(bisection) and @at < steps.size {
    has_field(protocol, steps[@at].message.kind, bisection.field)
  }
}

fn Fields.candidate(edit self, protocol: Protocol, best: [Step]) -> List<Step>? {
  proved require is_legal(protocol, best) and @fits(protocol, best)

  while @at < best.size {
    decreases (best.size - @at, protocol.fields_of(best[@at].message.kind).size - @fields_begun)

    if @bisection is some(bisection) and bisection.value != bisection.crashing {
      return with_value(protocol, best, @at, bisection.field, bisection.value)
    }

    message = best[@at].message
    if protocol.fields_of(message.kind).get(@fields_begun) is some(field) {
      crashing = message.fields.get(field.name) else panic("a legal message has its fields")
      simplest = simplest_value(field)
      @bisection = Bisection { field, crashing, harmless: simplest, value: simplest }
      @fields_begun += 1
    } else {
      self = Fields { at: @at + 1 }
    }
  }

  none
}

fn Fields.narrow(edit self, did_crash: Bool) {
  edit bisection = @bisection else panic("a value has just been tried")
  bisection.narrow(did_crash)
}

// The field's simplest value is tried first, and then the one halfway between the nearest two that
// did and didn't crash the target.
type Bisection { field: Field, crashing: Int, harmless: Int, value: Int }
  claim [@crashing, @harmless, @value].all(each => @field.low <= each <= @field.high)

fn Bisection.narrow(edit self, did_crash: Bool) {
  if did_crash { @crashing = @value } else { @harmless = @value }

  // This rounds toward `crashing`, so the search ends when the two are neighbors.
  @value = Int(@crashing + (i128(@harmless) - @crashing) / 2)
}
