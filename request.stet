// What a waiting client wants, and when two reports of it are the same.

must only panic explicitly

import ./visit { ClientId, Minutes, Service, Span, StylistId, Time, Visit, minute }

pub type RequestId = distinct Int

pub data Request {
  id: RequestId,
  client: ClientId,
  service: Service,
  // The stylists who can do the service, and whom the client would accept.
  stylists: List<StylistId>,
  // The whole visit has to be inside one of these.
  windows: List<Span>,
  // How long the client takes to get to the salon.
  travel: Minutes,
} where not stylists.is_empty() and not windows.is_empty(), "a request needs a stylist and a window"

// They differ at most in the order of their stylists and windows, and in repeats among those.
pub spec fn Request.is_same_as(self, other: Request) -> Bool {
  @id == other.id
    and @client == other.client
    and @service == other.service
    and @travel == other.travel
    and every stylist: StylistId { @stylists.has(stylist) == other.stylists.has(stylist) }
    and every window: Span { @windows.has(window) == other.windows.has(window) }
}

// Returns the request with its stylists and windows sorted, and no repeats. The filler keeps every
// request in this form, so that `==` tells whether one has changed.
pub fn Request.normalized(take self) -> Request {
  claim result.is_same_as(old self)
  claim result.stylists.strictly_sorted(is_lower) and result.windows.strictly_sorted(is_earlier)

  var stylists = @stylists.sorted_by(stylist => Int(stylist))
  var windows = @windows.sorted_by(window => (window.start, window.end))
  stylists.dedup()
  windows.dedup()
  Request { ..self, stylists, windows }
}

spec fn is_lower(stylist: StylistId, other: StylistId) -> Bool { Int(stylist) < Int(other) }

spec fn is_earlier(window: Span, other: Span) -> Bool {
  (window.start, window.end) < (other.start, other.end)
}

// Order and repeats make no difference to what's kept of a request, and any other change does.
pub proof fn only_order_is_ignored(request: Request, other: Request) {
  claim (request.normalized() == other.normalized()) == request.is_same_as(other)

  if not request.is_same_as(other) { return }
  same_members_sorted(request.normalized().stylists, other.normalized().stylists, is_lower)
  same_members_sorted(request.normalized().windows, other.normalized().windows, is_earlier)
}

// Returns whether the visit is at a time that the client can make.
pub fn Request.is_free_for(self, visit: Visit) -> Bool {
  @windows.any(window => window.contains(visit.span()))
}

// Returns the seconds until the client has to set out, for a visit at `start`.
pub fn Request.time_left(self, start: Time, now: Time) -> Int { start - @travel * minute - now }
