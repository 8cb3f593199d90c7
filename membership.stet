// Steers a consensus group from its current voters to a desired set.

pub module

must only panic explicitly

import ./configuration
import ./coordinator
import ./timing
import ./waiting

pub type Id = configuration.Id
pub type Index = configuration.Index
pub type Configuration = configuration.Configuration
pub type Goal = configuration.Goal
pub type Invalid = configuration.Invalid
pub type Time = timing.Time
pub type Span = timing.Span
pub type Deadline = timing.Deadline
pub type Timing = timing.Timing
pub type Setting = timing.Setting
pub type InvalidTiming = timing.InvalidTiming
pub type Reason = waiting.Reason
pub type Standing = waiting.Standing
pub type Unfitness = waiting.Unfitness
pub type Step = coordinator.Step
pub type Coordinator = coordinator.Coordinator
