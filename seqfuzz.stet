// Tests a device or a daemon with odd but legal sequences of messages, and shrinks those that crash
// it.

pub module

import ./src/paths
import ./src/protocol

pub type Field = protocol.Field
pub type Kind = protocol.Kind
pub type Transition = protocol.Transition
pub type Protocol = protocol.Protocol
pub type DeclarationError = protocol.DeclarationError

pub type Message = paths.Message
pub type Step = paths.Step
pub type IllegalMessage = paths.IllegalMessage
pub type Illegality = paths.Illegality
