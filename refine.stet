// A real-time scheduler for jobs that have a mandatory stage and optional refinements.

pub module

import ./core/job

pub const end_of_time = job.end_of_time

pub type Time = job.Time
pub type Cycles = job.Cycles
pub type Value = job.Value
pub type Stage = job.Stage
pub type Job = job.Job
