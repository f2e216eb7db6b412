// What other projects import. `review` is the way in, and these are the types that it uses.

pub module

import ./src/audit
import ./src/deadlines
import ./src/mistakes
import ./src/policy
import ./src/premiums
import ./src/records
import ./src/requirements
import ./src/shortfalls

// The employer's policy.
pub type Policy = policy.Policy
pub type Rule = policy.Rule
pub type Kind = policy.Kind
pub type PremiumMinutes = policy.PremiumMinutes
pub type Cap = policy.Cap
pub type Keeps = policy.Keeps
pub type Minutes = policy.Minutes
pub type PaidMinutes = policy.PaidMinutes
pub type GapMinutes = policy.GapMinutes
pub type Money = policy.Money
pub type Amount = policy.Amount

// The clerk's records.
pub type Shift = records.Shift
pub type Break = records.Break
pub type Waiver = records.Waiver
pub type Rate = records.Rate
pub type HourlyRate = records.HourlyRate

// What a review finds.
pub type Findings = audit.Findings
pub type Charge = premiums.Charge
pub type Workday = premiums.Workday
pub type Shortfall = shortfalls.Shortfall
pub type Fault = shortfalls.Fault
pub type Requirement = requirements.Requirement
pub type Working = audit.Working
pub type NextBreak = deadlines.NextBreak

// Why records are refused.
pub type BadRecords = audit.BadRecords
pub type Mistake = mistakes.Mistake
pub type Flaw = mistakes.Flaw

// Prices every shortfall as of `now`, and gives every deadline of each stretch that hasn't ended.
// What's proved of the result is claimed in src/audit.stet.
pub fn review(terms: Policy, shifts: [Shift], waivers: [Waiver], now: Moment) -> Findings
    fails BadRecords {
  audit.review(terms, shifts, waivers, now)
}
