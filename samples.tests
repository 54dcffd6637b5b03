// The clients, services and times that the tests share.

import ./calendar { Booking, BookingId, Calendar, Shift }
import ./request { Request, RequestId }
import ./visit { ClientId, Service, Span, Stage, StylistId, Time, Visit, minute }

pub const ana = StylistId(1)
pub const bea = StylistId(2)
pub const cleo = StylistId(3)

// A time of day on 7 January 2027.
pub fn at(hours: Int, minutes: Int = 0) -> Time { 1_799_280_000 + (hours * 60 + minutes) * minute }

pub fn day_before(hours: Int, minutes: Int = 0) -> Time { at(hours - 24, minutes) }

pub fn between(start: Int, end: Int) -> Span { Span { start, end } }
pub fn night() -> Span { between(day_before(21), at(8)) }

// Makes a service whose stages are hands-on and unattended in turn.
pub fn service(minutes: [Int]) -> Service {
  var stages = List<Stage>()
  for index, length in minutes {
    stages.push(Stage {
      attention: if index % 2 == 0 { :hands_on } else { :unattended },
      minutes: length,
    })
  }

  Service { stages }
}

pub fn color() -> Service { service([30, 40, 50]) }
pub fn cut() -> Service { service([45]) }
pub fn trim() -> Service { service([20]) }

pub fn visit_of(client: Int, start: Time, service: Service, stylist: StylistId = ana) -> Visit {
  Visit { client: ClientId(client), stylist, start, service }
}

// The booking has the same number as its client, who lives 20 minutes away.
pub fn booking_of(client: Int, start: Time, service: Service, stylist: StylistId = ana) -> Booking {
  Booking {
    id: BookingId(client),
    visit: visit_of(client, start, service, stylist),
    travel: 20,
    may_ask: true,
  }
}

// An hour with Ana. Its client has the same number as the hour, and may not be asked to move.
pub fn hour_at(hour: Int) -> Booking {
  Booking { ..booking_of(hour, at(hour), service([60])), may_ask: false }
}

// Ana and Bea both work from 9:00 to 18:00.
pub fn day_with(bookings: [Booking], chairs: Size = 3) -> Calendar {
  shifts = [ana, bea].map(stylist => Shift { stylist, span: between(at(9), at(18)) })
  Calendar { chairs, shifts, bookings }
}

// Cleo works then too.
pub fn day_with_cleo(bookings: [Booking], chairs: Size = 2) -> Calendar {
  var day = day_with(bookings, chairs)
  day.shifts.push(Shift { stylist: cleo, span: between(at(9), at(18)) })
  day
}

// The request has the same number as its client, who wants Ana at any time of the day, and lives 30
// minutes away.
pub fn request_of(client: Int, service: Service) -> Request {
  Request {
    id: RequestId(client),
    client: ClientId(client),
    service,
    stylists: [ana],
    windows: [between(at(0), at(24))],
    travel: 30,
  }
}

// The same, for a client who lives 20 minutes away.
pub fn wish(client: Int, wanted: Service = service([60])) -> Request {
  Request { ..request_of(client, wanted), travel: 20 }
}

// Its window is just the time that it wants.
pub fn exact_wish(id: Int, client: Int, stylist: StylistId, start: Time, minutes: Int) -> Request {
  windows = [between(start, start + minutes * minute)]
  Request { ..wish(client, service([minutes])), id: RequestId(id), stylists: [stylist], windows }
}
