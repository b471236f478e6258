// Builds a tree of cascaded interrupt controllers from register snapshots, and works out where each
// source's interrupt goes.

pub module

must be proved
must only panic explicitly
must terminate

import ./registers

pub type ControllerId = registers.ControllerId
pub type Line = registers.Line
pub type Vector = registers.Vector
pub type Input = registers.Input
pub type Snapshot = registers.Snapshot
