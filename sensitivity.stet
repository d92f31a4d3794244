// Finds which of a model's uncertain inputs matter, by Morris screening and Sobol variance shares.

pub module

import ./src/space

pub type Input = space.Input
pub type Group = space.Group
pub type InputError = space.InputError
