expect Road.all.count(road => road.slope is :downhill) == 6
expect Road.all.count(road => road.slope is :uphill) == 6

test "the largest sprocket is the hardest to shed" {
  expect Road.all.filter(road => road.opens_with(32)) == [:harbor_dash, :cobbled_wall]
}
