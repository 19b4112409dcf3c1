// A driver for a banknote recycler, which takes notes in and gives the same notes back as change.

pub module

import ./core/setup

pub type Length = setup.Length

pub type Value = setup.Value

pub type Bundle = setup.Bundle

pub type Thickness = setup.Thickness

pub type Setup = setup.Setup
pub type SetupError = setup.SetupError
pub type Denomination = setup.Denomination
pub type Store = setup.Store
