// Holds toll class appeals for a review window, decides each once, and refunds what was
// overcharged.

pub module

must be proved
must only panic explicitly

import ./core/pricing

pub type Rate = pricing.Rate
pub type Kilometres = pricing.Kilometres
