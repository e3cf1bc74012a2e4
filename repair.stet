// Orders the repair or building of edges, so that waiting nodes are connected to a source with the
// least total weighted delay.

pub module

import ./src/network as networks

pub type Edge = networks.Edge
pub type Network = networks.Network
pub type NetworkError = networks.NetworkError
