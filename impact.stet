// Works out which actions a batch of changes requires, such as a refresh, a restart or a rebuild.

pub module

import ./core/actions
import ./core/changes
import ./core/components
import ./core/conditions
import ./core/errors
import ./core/rules
import ./core/values

pub type Value = values.Value
pub type Order = values.Order
pub type Comparison = values.Comparison
pub type Action = actions.Action
pub type SetupError = errors.SetupError
pub type ValueTest = conditions.ValueTest
pub type Direction = conditions.Direction
pub type Change = changes.Change
pub type Rule = rules.Rule
pub type Reason = rules.Reason
pub type Component = components.Component
