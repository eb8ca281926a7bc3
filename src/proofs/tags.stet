// Why Prim's algorithm finds the shortest links.
part of tags

spec fn shortened(offer: Link, from: Cell) -> Link {
  if squared_line(from, offer.to) < squared_line(offer.from, offer.to) {
    Link { ..offer, from }
  } else {
    offer
  }
}

spec fn are_all_linked(chosen: [Link], cells: [Cell]) -> Bool {
  every a in cells {
    every b in cells { are_linked(chosen, a, b, squared_line(a, b)) }
  }
}

// No joined cell is nearer to the offer's end than its start is. The links that lead from such a
// cell to the last one joined are no longer than its own line to that end, which they beat.
spec fn is_best_offer(chosen: [Link], joined: [Cell], last: Cell, offer: Link) -> Bool {
  opaque

  joined.has(offer.from) and every cell in joined {
    squared_line(offer.from, offer.to) <= squared_line(cell, offer.to)
      and are_linked(chosen, cell, last, squared_line(cell, offer.to))
  }
}

proof fn stay_linked(chosen: [Link], added: [Link]) {
  claim every a: Cell, b: Cell {
    if are_linked(chosen, a, b, squared_line(a, b)) or are_linked(added, a, b, squared_line(a, b)) {
      are_linked(chosen + added, a, b, squared_line(a, b))
    }
  }
}

// From `cell` to `last`, back to the new link's start, and along it.
proof fn linked_by_way_of(chosen: [Link], cell: Cell, last: Cell, link: Link, limit: Int) {
  require are_linked(chosen, cell, last, limit)
  require are_linked(chosen, link.from, last, squared_line(link.from, link.to))
  require squared_line(link.from, link.to) <= limit
  claim are_linked(chosen + [link], cell, link.to, limit)
  claim are_linked(chosen + [link], link.to, cell, limit)
}

proof fn joining_links_all(chosen: [Link], joined: [Cell], last: Cell, link: Link) {
  require are_all_linked(chosen, joined), is_best_offer(chosen, joined, last, link)
  claim are_all_linked(chosen + [link], joined + [link.to])

  prove every cell in joined {
    are_linked(chosen + [link], cell, link.to, squared_line(cell, link.to))
      and are_linked(chosen + [link], link.to, cell, squared_line(link.to, cell))
  } by {
    linked_by_way_of(chosen, cell, last, link, squared_line(cell, link.to))
  }
}

proof fn joining_keeps_offer_best(
  chosen: [Link],
  joined: [Cell],
  last: Cell,
  link: Link,
  offer: Link,
) {
  require is_best_offer(chosen, joined, last, link), is_best_offer(chosen, joined, last, offer)
  require squared_line(link.from, link.to) <= squared_line(offer.from, offer.to)
  claim is_best_offer(chosen + [link], joined + [link.to], link.to, shortened(offer, link.to))

  prove every cell in joined {
    are_linked(chosen + [link], cell, link.to, squared_line(cell, offer.to))
  } by {
    // The new link was the shortest offer, so it's no longer than this cell's own line.
    linked_by_way_of(chosen, cell, last, link, squared_line(cell, offer.to))
  }
}
