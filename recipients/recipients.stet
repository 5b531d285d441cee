// Expands an email address through an administrator's rules into its final destinations.

pub module

import ./address

pub type Address = address.Address
pub type Domain = address.Domain
pub type Name = address.Name
