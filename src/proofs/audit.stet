// Why a car and a start name just one contract, in a fleet whose records agree.
part of audit

pub proof fn starts_are_distinct(contracts: [Contract], date: Date) {
  require are_consistent(contracts, date)

  claim rebates.are_distinct(contracts)
}
