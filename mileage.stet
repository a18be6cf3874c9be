// The library as other programs import it. Its calls are `Fleet.review`, `Fleet.settle`,
// `Fleet.close` and `Fleet.preview_close`.

pub module

import ./src/closing
import ./src/contract
import ./src/fleet
import ./src/inconsistency
import ./src/odometer
import ./src/plan
import ./src/term
import ./src/units

// What a fleet is made of.
pub type Fleet = fleet.Fleet
pub type Plan = plan.Plan
pub type Job = plan.Job
pub type Contract = contract.Contract
pub type Term = term.Term
pub type Band = contract.Band
pub type Reading = odometer.Reading
pub type Rewrite = contract.Rewrite

// What a review finds.
pub type Finding = fleet.Finding
pub type Repricing = contract.Repricing
pub type Adjustment = plan.Adjustment

// What a closing comes to.
pub type Statement = fleet.Statement
pub type Closing = closing.Closing
pub type Figures = closing.Figures
pub type Rebate = closing.Rebate

// Why a fleet or a closing is refused.
pub type BadContract = fleet.BadContract
pub type Problem = fleet.Problem
pub type ReadingProblem = odometer.Problem
pub type Inconsistency = inconsistency.Inconsistency
pub type CannotClose = fleet.CannotClose
pub type Obstacle = closing.Obstacle

// The numbers in those, with their limits.
pub type Km = units.Km
pub type SignedKm = units.SignedKm
pub type ChargedKm = closing.ChargedKm
pub type UnmatchedKm = closing.UnmatchedKm
pub type MatchedKm = closing.MatchedKm
pub type Interval = plan.Interval
pub type Money = units.Money
pub type Price = units.Price
pub type SignedPrice = units.SignedPrice
pub type FineMoney = units.FineMoney
pub type PricePerKm = units.PricePerKm
pub type Hundredths = contract.Hundredths
pub type Percent = contract.Percent
pub type Months = term.Months
pub type MonthsLeft = term.MonthsLeft
