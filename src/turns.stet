// The order of the line. Each team that joins takes a ticket, and it's the turn of the earliest
// ticket that's still waiting.
pub type Ticket = Int

pub type Turns { pub readonly waiting: List<Ticket> = [], pub readonly issued: Ticket = 0 }
  claim every ticket in @waiting { ticket < @issued }
  claim every later in 0..@waiting.size {
    every earlier in 0..later { @waiting[earlier] < @waiting[later] }
  }

  // Nobody gets ahead of a ticket that has been issued, and one that has left doesn't come back.
  claim every method {
    @issued >= old @issued
      and every ticket in @waiting { (old @waiting).has(ticket) or ticket >= old @issued }
  }

pub fn Turns.new() -> Turns { Turns {} }

// Goes behind everyone who's waiting.
pub fn Turns.join(edit self) -> Ticket {
  claim @waiting == old @waiting + [result]
  claim every earlier in old @waiting { earlier < result }

  ticket = @issued
  @issued += 1
  @waiting.push(ticket)
  ticket
}

// The others keep their places.
pub fn Turns.leave(edit self, ticket: Ticket) {
  claim @waiting == (old @waiting).filter(other => other != ticket)

  @waiting.retain(other => other != ticket)
}

// Whose turn it is.
pub fn Turns.first(self) -> Ticket? {
  claim (result is none) == @waiting.is_empty()
  claim if result is some(first) { @is_first(first) }

  @waiting.first()
}

// It's waiting, and nobody who joined before it still is.
pub spec fn Turns.is_first(self, ticket: Ticket) -> Bool {
  @waiting.has(ticket) and every other in @waiting { ticket <= other }
}
