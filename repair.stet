// Orders the repair or building of edges, so that waiting nodes are connected to a source with the
// least total weighted delay.

pub module

import ./src/crews
import ./src/network as networks
import ./src/plan
import ./src/schedule
import ./src/search
import ./src/situation

pub type Edge = networks.Edge
pub type Network = networks.Network
pub type NetworkError = networks.NetworkError

pub type CrewCount = crews.CrewCount
pub type Job = crews.Job
pub type OrderError = crews.OrderError

pub type Situation = situation.Situation
pub type BegunJob = situation.BegunJob
pub type SituationError = situation.SituationError

pub type Schedule = schedule.Schedule
pub type CutOff = schedule.CutOff

pub type Plan = plan.Plan
pub type Quality = plan.Quality
pub type Effort = search.Effort
