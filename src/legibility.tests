import ./samples { fork }

test "heights that are 10 cm apart can be told apart" {
  expect is_legible(fork((120, 140), (130, 190)))
}

test "two outlets that are closer than that can't, even if one is plugged" {
  expect not is_legible(fork((120, 50), (each(111..=129), 70), is_plugged: each(false, true)))
}

test "nor can two rims" {
  expect not is_legible(fork((120, 50), (140, each(41, 50, 59, 191, 200, 209))))
}

test "nor can an outlet and a rim" {
  expect not is_legible(fork((120, each(111, 120, 129, 131, 140, 149)), (140, 70)))
  expect not is_legible(fork((191, 50), (140, 70)))
}

test "nor can a tank's rim and its floor" { expect not is_legible(fork((120, 9), (140, 70))) }
