test "neighbors and their neighbors are near, whichever side lists them" {
  var listing = Listing()
  listing["a"] = ["b"]
  listing["c"] = ["b", "d"]
  map = NeighborMap(listing)
  expect map.is_near("a", "b") and map.is_near("b", "a")
  expect map.is_near("a", "c") and map.is_near("d", "b")
  expect not map.is_near("a", "d") and not map.is_near("a", "a") and not map.is_near("a", "e")
}
