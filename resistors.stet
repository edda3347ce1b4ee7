// Treats a network's edges as conductors.

pub module

import ./network

pub type Network = network.Network
pub type Edge = network.Edge
pub type Invalid = network.Invalid
