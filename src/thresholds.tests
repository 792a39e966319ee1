import ./helpers { reading_of }

const mild = Threshold { average: :some_avg10, high: 10, low: 5, up_to_priority: 1 }
const severe = Threshold { average: :full_avg10, high: 20, low: 2, up_to_priority: 5 }

test "each average is the figure that its name says" {
  reading =
    pressure.parse("some avg10=1 avg60=2 avg300=3 total=7\nfull avg10=4 avg60=5 avg300=6 total=8\n")
  expect Average.all.map(average => "{average.name}={average.of(reading)}").join(" ")
    == "some_avg10=1.00 some_avg60=2.00 some_avg300=3.00 "
      + "full_avg10=4.00 full_avg60=5.00 full_avg300=6.00"
}

test "a threshold is reached at its high mark, for priorities up to its own" {
  expect reached([mild, severe], reading_of(9.99), 1) is none
  expect reached([mild, severe], reading_of(10), 1) == mild
  expect reached([mild, severe], reading_of(10), -7) == mild
  expect reached([mild, severe], reading_of(100), 2) is none
  expect reached([mild, severe], reading_of(100, 20), 5) == severe
  expect reached([mild, severe], reading_of(100, 100), 6) is none
}

test "a threshold for a higher priority sheds the lower ones too" {
  expect reached([mild, severe], reading_of(0, 20), 1) == severe
}

test "pressure is low only when it's below every low mark" {
  expect is_low([mild, severe], reading_of(4.99, 1.99))
  expect not is_low([mild, severe], reading_of(5, 0))
  expect not is_low([mild, severe], reading_of(0, 2))
}
