// Draws actions or short ranked lists with exploration floors, records their exact chances, and
// uses those records to estimate how a different policy would have done.

pub module

import ./chance
import ./floor
import ./lottery
import ./policy

pub type Action = policy.Action
pub type Chance = chance.Chance
pub type Floor = floor.Floor
pub type Policy = policy.Policy
pub type PolicyError = policy.PolicyError
pub type Rule = lottery.Rule
