// Tests a device or a daemon with odd but legal sequences of messages, and shrinks those that crash
// it.

pub module

import error
import io
import ./src/paths
import ./src/protocol
import ./src/transport

pub type Field = protocol.Field
pub type Kind = protocol.Kind
pub type Transition = protocol.Transition
pub type Protocol = protocol.Protocol
pub type DeclarationError = protocol.DeclarationError

pub type Message = paths.Message
pub type Step = paths.Step
pub type IllegalMessage = paths.IllegalMessage
pub type Illegality = paths.Illegality

pub type Transport<Session: Owned, Reply: Owned> = transport.Transport<Session, Reply>
pub type Outcome<Reply> = transport.Outcome<Reply>
pub type Verdict = transport.Verdict
pub type Run = transport.Run
pub type Crash = transport.Crash
pub type Rejection = transport.Rejection

// It keeps the transport's actions, so make and use it inside `runs.keeping`.
pub data Fuzzer<Session: Owned, Reply: Owned> {
  protocol: Protocol,
  transport: Transport<Session, Reply>,
}

// Sends these messages once. If they aren't a legal path, it fails without sending any.
pub fn Fuzzer.replay(self, messages: [Message], check: readonly fn(Step, Reply) -> Verdict) -> Run
    fails IllegalMessage | error.Error | io.Error uses tasks {
  transport.deliver(@transport, @protocol, paths.trace_path(@protocol, messages), check)
}
