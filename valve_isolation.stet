// Says which valves isolate a leaking water main, and who loses supply.
//
// Build a `Network` from a `Description`, tell it of any valves that are stuck or have to stay
// closed, and ask it for a `Plan`.

pub module

import ./src/description
import ./src/names
import ./src/network
import ./src/plan
import ./src/refusals

pub type Network = network.Network

// What goes in.
pub type Description = description.Description
pub type Pipe = description.Pipe
pub type Valve = description.Valve
pub type ValveState = description.ValveState
pub type Source = description.Source
pub type Customer = description.Customer

// What comes out.
pub type Plan = plan.Plan
pub type Segment = plan.Segment
pub type Outcome = plan.Outcome
pub type Shutdown = plan.Shutdown
pub type Unstoppable = plan.Unstoppable

// Why a description or a request is refused.
pub type BadPart = refusals.BadPart
pub type Fault = refusals.Fault
pub type NotClosed = refusals.NotClosed
pub type DuplicateName = names.DuplicateName
pub type UnknownName = names.UnknownName
pub type Kind = names.Kind

// A pipe or a junction, as the claims speak of it.
pub type Part = description.Part
