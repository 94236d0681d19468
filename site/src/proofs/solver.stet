// Why the solver misses no group, though it builds them a ticket at a time and tries each just
// once.
part of solver

spec fn are_exact(crossword: Crossword, known: Sheet, level: [Ways]) -> Bool {
  every group in level { group.is_exact(crossword, known) }
}

// Whether the level has this group in some order, unless that has too many ways.
spec fn is_kept(crossword: Crossword, known: Sheet, level: [Ways], tickets: [Ticket]) -> Bool {
  not has_at_most(crossword, known, tickets, most_ways)
    or any group in level { are_same_group(group.tickets, tickets) }
}

spec fn is_seen(seen: Set<List<Ticket>>, tickets: [Ticket], ticket: Ticket) -> Bool {
  tickets.has(ticket) or any members in seen { are_same_group(members, tickets + [ticket]) }
}

spec fn is_widened(
  crossword: Crossword,
  known: Sheet,
  level: [Ways],
  open: [Ticket],
  wider: Ways,
) -> Bool {
  wider.is_exact(crossword, known)
    and has_at_most(crossword, known, wider.tickets, most_ways)
    and any group in level {
      any ticket in open {
        not group.tickets.has(ticket) and wider.tickets == group.tickets + [ticket]
      }
    }
}

spec fn loses_no_group(
  crossword: Crossword,
  known: Sheet,
  level: [Ways],
  open: [Ticket],
  wider: [Ways],
) -> Bool {
  every group in level {
    every ticket in open {
      group.tickets.has(ticket) or is_kept(crossword, known, wider, group.tickets + [ticket])
    }
  }
}

// Whether the wider groups so far are right, and have each group that's been seen and is short.
spec fn accounts_for(
  crossword: Crossword,
  level: [Ways],
  open: [Ticket],
  seen: Set<List<Ticket>>,
  wider: [Ways],
) -> Bool {
  every known: Sheet {
    if are_exact(crossword, known, level) {
      (every group in wider { is_widened(crossword, known, level, open, group) })
        and every members in seen { is_kept(crossword, known, wider, members) }
    }
  }
}

// Whether a level has just the groups of this size that a step can consider.
spec fn is_level(crossword: Crossword, known: Sheet, level: [Ways], size: Int) -> Bool {
  are_exact(crossword, known, level)
    and (every group in level {
      group.tickets.size == size and can_consider(crossword, known, group.tickets)
    })
    and every order: List<Ticket> {
      if order.size == size and can_consider(crossword, known, order) {
        any group in level { are_same_group(group.tickets, order) }
      }
    }
}

spec fn is_telling(group: Ways, grid: [Digit?]) -> Bool {
  group.agreed() is some(after) and any square, digit in after { digit != digit_in(grid, square) }
}

// Skipping a group that was seen in another order loses nothing.
proof fn the_seen_are_kept(
  crossword: Crossword,
  level: [Ways],
  open: [Ticket],
  seen: Set<List<Ticket>>,
  wider: [Ways],
) {
  require accounts_for(crossword, level, open, seen, wider)
  require every group in level {
    every ticket in open { is_seen(seen, group.tickets, ticket) }
  }

  claim every known: Sheet {
    if are_exact(crossword, known, level) { loses_no_group(crossword, known, level, open, wider) }
  } by {
    prove every group in level {
      every ticket in open {
        every members in seen {
          if are_same_group(members, group.tickets + [ticket]) {
            is_kept(crossword, known, wider, group.tickets + [ticket])
          }
        }
      }
    } by {
      filling.order_is_ignored(crossword, known, members, group.tickets + [ticket], most_ways)
    }
  }
}

// An order's first tickets are a group of the level before, which is widened by its last.
proof fn the_next_level(
  crossword: Crossword,
  known: Sheet,
  open: [Ticket],
  level: [Ways],
  wider: [Ways],
  size: Size,
) {
  require is_level(crossword, known, level, size)
  require every ticket: Ticket {
    open.has(ticket)
      == (ticket < crossword.clues.size and clue.known(known.numbers, ticket) is none)
  }

  require every group in wider { is_widened(crossword, known, level, open, group) }
  require loses_no_group(crossword, known, level, open, wider)
  claim is_level(crossword, known, wider, size + 1)

  prove every group in level {
    every ticket in open {
      if not group.tickets.has(ticket)
          and has_at_most(crossword, known, group.tickets + [ticket], most_ways) {
        can_consider(crossword, known, group.tickets + [ticket])
      }
    }
  }

  prove every order: List<Ticket> {
    if order.size == size + 1 and can_consider(crossword, known, order) {
      any group in wider { are_same_group(group.tickets, order) }
    }
  } by {
    (first, last) = (order[..size], order[size])
    prove can_consider(crossword, known, first) and not first.has(last) and order == first + [last]
    prove every group in level {
      if are_same_group(group.tickets, first) {
        any found in wider { are_same_group(found.tickets, order) }
      }
    } by {
      filling.order_is_ignored(crossword, known, group.tickets + [last], order, most_ways)
    }
  }
}

// If some order fills a square, so does the order in which the level has that group.
proof fn a_level_has_every_step(crossword: Crossword, known: Sheet, level: [Ways], size: Int) {
  require is_level(crossword, known, level, size)
  claim every group in level {
    is_telling(group, known.grid) == fill_a_square(crossword, known, group.tickets)
  }

  claim every order: List<Ticket> {
    if order.size == size
        and can_consider(crossword, known, order)
        and fill_a_square(crossword, known, order) {
      any group in level { is_telling(group, known.grid) }
    }
  } by {
    prove every group in level {
      if are_same_group(group.tickets, order) { fill_a_square(crossword, known, group.tickets) }
    } by {
      filling.order_is_ignored(crossword, known, group.tickets, order, most_ways)
    }
  }

  prove every group in level {
    is_telling(group, known.grid) == fill_a_square(crossword, known, group.tickets)
  } by {
    a_telling_group_fills_a_square(crossword, known, group)
  }
}

proof fn a_telling_group_fills_a_square(crossword: Crossword, known: Sheet, group: Ways) {
  require group.is_exact(crossword, known)
  claim is_telling(group, known.grid) == fill_a_square(crossword, known, group.tickets)

  ways.no_notes_leave_every_way(crossword, known, group)
}
