// Moves counts, amounts and averages from one set of bin edges to another.

pub module

import ./core/axis
import ./core/problem

pub type Axis = axis.Axis
pub type Problem = problem.Problem
