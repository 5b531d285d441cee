// Expands an email address through an administrator's rules into its final destinations.

pub module

import ./address
import ./rules

pub type Address = address.Address
pub type Domain = address.Domain
pub type Name = address.Name
pub type Refusal = rules.Refusal
pub type Rules = rules.Rules
pub type Step = rules.Step
