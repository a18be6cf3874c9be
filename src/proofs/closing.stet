// Why a closing counts no distance from beyond its contract's last reading.
part of closing

pub proof fn stops_at_the_last_reading(
  contract: Contract,
  date: Date,
  early_end: Date?,
  limit_km: Int,
) {
  spec points = history_of(contract)

  require odometer.are_sound(contract.term.start, contract.start_odometer_km, contract.readings)
  require can_close(contract, date, early_end)
  require if early_end is some(ended) {
    every point in points { point.0 < ended or point.1 <= limit_km }
  } else {
    any last in points {
      last.1 <= limit_km and every point in points { point.0 <= last.0 }
    }
  }

  claim km_driven(contract, date, early_end) <= limit_km
}
