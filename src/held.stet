// The updates that haven't begun. Each has a ticket, so that one can be canceled without a search.
import ./messages { Submission }

pub type Held {
  pub readonly by_ticket: Map<Int, Submission> = Map(),
  tickets: Map<Text, Int> = Map(),
  first_ticket: Int = 0,
  next_ticket: Int = 0,
}
  claim @first_ticket <= @next_ticket
  claim every ticket, request in @by_ticket {
    @first_ticket <= ticket < @next_ticket and @tickets.get(request.upload) == ticket
  }
  claim every name, ticket in @tickets {
    @by_ticket.get(ticket) is some(request) and request.upload == name
  }

pub fn Held.new() -> Held { Held {} }
pub fn Held.is_empty(self) -> Bool { @by_ticket.is_empty() }
pub fn Held.has(self, name: Str) -> Bool { @tickets.has(name) }

pub fn Held.push(edit self, request: Submission) {
  require not @has(request.upload)

  // It goes behind all the others, which stay.
  claim @by_ticket.get(old @next_ticket) == request
  claim every ticket, earlier in old @by_ticket {
    ticket < old @next_ticket and @by_ticket.get(ticket) == earlier
  }

  @by_ticket[@next_ticket] = request
  @tickets[request.upload] = @next_ticket
  @next_ticket += 1
}

pub fn Held.cancel(edit self, name: Str) {
  claim not @has(name)
  claim every ticket, request in old @by_ticket {
    request.upload == name or @by_ticket.get(ticket) == request
  }

  if @tickets.swap_remove(name) is some(ticket) { @by_ticket.swap_remove(ticket) }
}

pub fn Held.pop(edit self) -> Submission? {
  claim (result is none) == (old self).is_empty()

  // It's the one that came first, and the others stay.
  claim if result is some(request) {
    (old @tickets).get(request.upload) is some(first)
      and (old @by_ticket).get(first) == request
      and not @has(request.upload)
      and every ticket, other in old @by_ticket {
        ticket == first or (ticket > first and @by_ticket.get(ticket) == other)
      }
  }

  if @is_empty() { return none }
  while not @by_ticket.has(@first_ticket) { @first_ticket += 1 }
  request = @by_ticket[@first_ticket]
  @cancel(request.upload)
  request
}
