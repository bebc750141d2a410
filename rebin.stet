// Moves counts, amounts and averages from one set of bin edges to another.

pub module

import ./core/axis
import ./core/mapping
import ./core/problem
import ./core/cuts

pub type Share = cuts.Share

pub type Axis = axis.Axis
pub type Mapping = mapping.Mapping
pub type Overlap = mapping.Overlap
pub type Problem = problem.Problem
