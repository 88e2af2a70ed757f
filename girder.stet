// Finds the worst bending and shear that vehicles cause along a continuous beam.

pub module
