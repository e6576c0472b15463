// A broadcast safety delay.

pub module

import ./rate

pub type Rate = rate.Rate
pub type Span = rate.Span
