type Offer = Int where 0 <= it < 4
type Offers = List<Offer> where it.size <= 3
type Items = List<Offers> where it.size <= 7

// Tries every way to give each item an offer that isn't `taken`.
fn can_all_have_one(items: [List<Size>], taken: [Size]) -> Bool {
  first = items.first() else return true
  first.any(offer => not taken.has(offer) and can_all_have_one(items[1..], taken + [offer]))
}

test "an item is added just if it and those that were added can each have an offer" (items: Items) {
  var allotment = Allotment(4), added = List<List<Size>>()
  for item in items {
    offers: List<Size> = item.map(offer => Size(offer))
    has_room = can_all_have_one(added + [offers], [])
    expect allotment.add(offers) == has_room
    if has_room { added.push(offers) }
  }
}

test "earlier items move along to make room" {
  var allotment = Allotment(4)
  expect allotment.add([0, 1]) and allotment.add([1, 2]) and allotment.add([0])
  expect not allotment.add([0, 1, 2])
  expect allotment.add([0, 3])
}
