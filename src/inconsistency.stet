// The reasons that a fleet's records, or a hold, can be refused for.
import time { Date }

pub type Inconsistency =
  | bad_car_name(place: Int)  // The contract's place in the list, counting from 1.
  | empty_pool_name(car: Text)
  | padded_pool_name(car: Text)
  | overlapping_contracts(car: Text)
  | no_closing_reading(car: Text, end: Date)  // This is about its last reading, not a `Closing`.
  | read_after_renewal(car: Text, date: Date)
  | wrong_start_odometer(car: Text, start: Date)
  | read_on_replacement_day(car: Text, date: Date)
  | rewrite_out_of_place(car: Text, date: Date)
  | settled_later(car: Text, date: Date)
  | closing_out_of_place(car: Text, date: Date)
  | closed_later(car: Text, date: Date)
  | left_its_pool(car: Text)
  | unbalanced_pool(pool: Text, km: Int)
  | unbalanced_closing(car: Text)
  | broken_match(car: Text, other_car: Text)
  | unknown_held_car(name: Text)

pub Inconsistency is Shown {
  fn text(self) -> Text {
    match self {
      :bad_car_name(place) =>
        "contract {place}: its \"car\" is empty, or begins or ends with white space"
      :empty_pool_name(car) =>
        "car {car}: its \"pool\" is empty, so leave \"pool\" out if the car has none"
      :padded_pool_name(car) => "car {car}: its \"pool\" begins or ends with white space"
      :overlapping_contracts(car) => "car {car}: two of its contracts overlap"
      :no_closing_reading(car, end) =>
        "car {car}: it's been renewed, so its contract that ends on {end} needs a closing reading"
      :read_after_renewal(car, date) =>
        "car {car}: the reading of {date} belongs in its renewal, and not in the old contract"
      :wrong_start_odometer(car, start) => "car {car}: its start_odometer_km on {start} doesn't follow from the old contract's readings"
      :read_on_replacement_day(car, date) => "car {car}: its old contract has a replacement on {date}, so its renewal can't have a reading of that day"
      :rewrite_out_of_place(car, date) =>
        "car {car}: the rewrite of {date} is out of order, or doesn't fit the term"
      :settled_later(car, date) => "car {car}: it was settled on {date}, which is after this review"
      :closing_out_of_place(car, date) =>
        "car {car}: the closing of {date} is before a rewrite, or doesn't fit the term"
      :closed_later(car, date) => "car {car}: it was closed on {date}, which is after this review"
      :left_its_pool(car) => "car {car}: it has pooled distance, so it has to stay in its pool"
      :unbalanced_pool(pool, km) =>
        "pool {pool}: what its cars have given and received differs by {km.abs()} km"
      :unbalanced_closing(car) =>
        "car {car}: its matched and unmatched kilometers don't add up to its closing's"
      :broken_match(car, other_car) => "car {car}: its rebate with {other_car} has been changed, or one of them has left the list or the pool"
      :unknown_held_car(name) => "can't hold \"{name}\", which isn't a car in the fleet"
    }
  }
}
