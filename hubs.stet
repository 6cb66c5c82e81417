// Chooses the nodes of a network that should host a service, so that the worst or the total trip is
// short, or so that everyone is within a given distance.

pub module

import ./src/problem

pub type Edge = problem.Edge
pub type Sites = problem.Sites
pub type Problem = problem.Problem
pub type Goal = problem.Goal
pub type Refusal = problem.Refusal
