// How one side divides a season's seed.
import ./sides { Side }
import ./streets { Street, street_count }

pub const plants_per_bloom = 2

// `bloom` and `bury` have a number of seeds for each street.
pub data Plan {
  bloom: [Size; street_count] = [0; street_count],
  wind: Size = 0,
  bury: [Size; street_count] = [0; street_count],
}

pub fn Plan.total(self) -> Size { @bloom.sum() + @wind + @bury.sum() }

pub fn Plan.sows(self, street: Street) -> Bool { @bloom[Int(street)] > 0 or @bury[Int(street)] > 0 }

// The wind spreads seed over a row as evenly as it can while favouring neither end.
pub fn blown_to(column: Size, seeds: Size) -> Size {
  odd_ones = seeds % 3
  gets_one_more = if column == 1 { odd_ones == 1 } else { odd_ones == 2 }
  seeds / 3 + if gets_one_more { 1 } else { 0 }
}

pub proof fn the_wind_loses_no_seed(seeds: Size) {
  claim blown_to(0, seeds) + blown_to(1, seeds) + blown_to(2, seeds) == seeds
}

pub data Plans { flowers: Plan, creeper: Plan }

pub fn Plans.of(self, side: Side) -> Plan {
  match side {
    :flowers => @flowers
    :creeper => @creeper
  }
}
