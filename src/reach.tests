fn km_between(from: (F64, F64), to: (F64, F64)) -> Text {
  reach = Reach { latitude: from.0, longitude: from.1, range_km: 1 }
  reach.km_to(Square { code: "a", latitude: to.0, longitude: to.1 }).to_fixed(0)
}

test "distances match known ones" {
  expect km_between((51.5074, -0.1278), (48.8566, 2.3522)) == "344"  // London to Paris
  expect km_between((52.0, 0.0), (52.0, 0.0)) == "0"
  expect km_between((0.0, 179.5), (0.0, -179.5)) == "111"  // across the date line
  expect km_between((89.5, 0.0), (89.5, 180.0)) == "111"   // over the pole
  expect km_between((52.0, 0.0), (-52.0, 180.0)) == "20015"
}

test "a reach ends at its range" {
  reach = Reach { latitude: 52.0, longitude: 0.0, range_km: 10 }
  expect reach.covers(Square { code: "a", latitude: 52.089, longitude: 0.0 })
  expect not reach.covers(Square { code: "a", latitude: 52.091, longitude: 0.0 })
}

test "a distance is always a number" (reach: Reach, latitude: Latitude, longitude: Longitude) {
  expect 0.0 <= reach.km_to(Square { code: "a", latitude, longitude }) < 20_016.0
}
