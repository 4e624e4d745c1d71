// Sorts signatures without moving them.
import ./hierarchy { TypeId }
import ./rules { are_distinct, are_signatures, are_sorted }

// Returns the signatures' positions, from the least signature's to the greatest's.
pub fn sorted_order(signatures: [[TypeId]]) -> List<Int> {
  claim is_order(result, signatures)

  var order = List.filled_by(signatures.size, at => at)
  order.sort_with((a, b) => signatures[a] < signatures[b])
  order
}

pub spec fn is_order(order: [Int], signatures: [[TypeId]]) -> Bool {
  order.size == signatures.size
    and order.all_distinct(at => at)
    and (every at in order { 0 <= at < signatures.size })
    and (every at in 0..signatures.size { order.has(at) })
    and every later in 0..order.size {
      every earlier in 0..later { not signatures[order[later]] < signatures[order[earlier]] }
    }
}

pub spec fn has_each_position(order: [Int]) -> Bool {
  every at, source in order { 0 <= source < order.size and order.has(at) }
}

// Returns where each position comes in the order.
pub fn places_in(order: [Int]) -> List<Int> {
  proved require has_each_position(order)

  claim are_places(result, order)

  var places = List.filled(order.size, 0)
  for at, source in order {
    invariant every done in 0..at { order.get(places[order[done]]) == order[done] }

    places[source] = at
  }

  places
}

pub spec fn are_places(places: [Int], order: [Int]) -> Bool {
  places.size == order.size
    and (every source in order { 0 <= source < order.size })
    and every source, place in places { 0 <= place < order.size and order[place] == source }
}

pub proof fn neighbors_differ(order: [Int], signatures: [[TypeId]]) {
  require is_order(order, signatures),
    every at in 1..order.size { signatures[order[at - 1]] != signatures[order[at]] }
  claim are_distinct(signatures)

  prove every later in 0..order.size {
    every earlier in 0..later { signatures[order[earlier]] != signatures[order[later]] }
  }
}

pub proof fn signatures_sorted(
  signatures: [[TypeId]],
  order: [Int],
  sorted: [[TypeId]],
  arity: Int,
  type_count: Int,
) {
  require are_signatures(signatures, arity, type_count), is_order(order, signatures)
  require sorted.size == order.size, every at, source in order { sorted[at] == signatures[source] }
  claim are_signatures(sorted, arity, type_count) and are_sorted(sorted)
}
