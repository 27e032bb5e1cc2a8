// How one side divides a season's seed.
import ./sides { Side }
import ./streets { Street, street_count }

pub const plants_per_bloom = 3
pub const plants_per_wind = 2

// `bloom` and `bury` have a number of seeds for each street.
pub data Plan {
  bloom: [Size; street_count] = [0; street_count],
  wind: Size = 0,
  bury: [Size; street_count] = [0; street_count],
}

pub spec fn Plan.seeds_sown(self) -> Int { @bloom.sum() + @wind + @bury.sum() }

pub fn Plan.total(self) -> Size { @bloom.sum() + @wind + @bury.sum() }

pub fn Plan.sows(self, street: Street) -> Bool { @bloom[Int(street)] > 0 or @bury[Int(street)] > 0 }

// The wind spreads its plants over a row as evenly as it can while favouring neither end.
pub fn blown_to(column: Size, plants: Size) -> Size {
  odd_ones = plants % 3
  gets_one_more = if column == 1 { odd_ones == 1 } else { odd_ones == 2 }
  plants / 3 + if gets_one_more { 1 } else { 0 }
}

pub proof fn the_wind_loses_nothing(plants: Size) {
  claim blown_to(0, plants) + blown_to(1, plants) + blown_to(2, plants) == plants
}

pub data Plans { flowers: Plan, creeper: Plan }

pub fn Plans.of(self, side: Side) -> Plan {
  match side {
    :flowers => @flowers
    :creeper => @creeper
  }
}
