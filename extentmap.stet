// Fits a short ID map over the owners and groups that a container image's layers use.

import ./spans

pub type Id = spans.Id
pub type Limit = spans.Limit
