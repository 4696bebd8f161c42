// Tells whether one name holds enough documents for a growing set of items. The match itself is
// left to assignment, which would be too slow to run again for each of them.

pub type Allotment {
  suitable: List<List<Size>>,  // for each item so far, the offers that could answer it
  holders: List<Size?>,        // for each offer, the item that has it for now
}

pub fn Allotment.new(offer_count: Size) -> Allotment {
  Allotment { suitable: [], holders: List.filled(offer_count, none) }
}

// Adds an item that any of these `offers` could answer. Returns false, and changes nothing, if the
// items then couldn't each have one.
pub fn Allotment.add(edit self, offers: [Size]) -> Bool {
  if @suitable.size == @holders.size { return false }
  @suitable.push(copy offers)
  var tried = Set<Size>()
  if give_offer(@suitable.size - 1, @suitable, edit @holders, edit tried) { return true }
  _ = @suitable.pop()
  false
}

// Gives the item a free offer, or else one whose holder can be given another.
fn give_offer(
  item: Size,
  suitable: [List<Size>],
  edit holders: [Size?],
  edit tried: Set<Size>,
) -> Bool {
  if suitable[item].first_where(offer => holders[offer] is none) is some(free) {
    holders[free] = item
    return true
  }

  for offer in suitable[item] {
    if tried.has(offer) { continue }
    tried.add(offer)
    holder = holders[offer] else panic("none of its offers was free")
    if give_offer(holder, suitable, edit holders, edit tried) {
      holders[offer] = item
      return true
    }
  }

  false
}
