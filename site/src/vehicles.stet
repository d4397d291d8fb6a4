// The classes of vehicle, and what their trips pay.
import ./clock { minute }

// `share` is the percentage of riders and of drivers. `stalls` is the class's room in the lot, and
// `town_cents` is what an hour of driving in town pays.
pub table Class | label: Str | share: Int | stalls: Int | fare_percent: Int | town_cents: Int {
  standard      | "Standard" | 72         | 64          | 100               | 2200
  xl            | "XL"       | 17         | 16          | 135               | 2700
  premium       | "Premium"  | 11         | 16          | 185               | 3500
}

// The drive between the lot and the curb.
pub const curb_drive = 10 * minute

// The last part of that drive, from the feeder lane to the curb.
pub const lane_drive = minute

pub fn Class.fare_cents(self, miles: Int) -> Int { (500 + 170 * miles) * @fare_percent / 100 }

pub fn trip_time(miles: Int) -> Int { 5 * minute + 90 * miles }

expect Class.all.sum(class => class.share) == 100
expect Class.standard.fare_cents(10) == 2200 and Class.premium.fare_cents(10) == 4070
expect trip_time(10) == 20 * minute
