// Shrinks a strain history to its significant reversals, in a fixed amount of memory.

pub module

import ./core/histogram
import ./core/rainflow

pub type Strain = rainflow.Strain
pub type StrainRange = rainflow.StrainRange
pub type Time = rainflow.Time
pub type Reversal = rainflow.Reversal
pub type Cycle = rainflow.Cycle
pub type Cycles = rainflow.Cycles
pub type Bin = histogram.Bin
