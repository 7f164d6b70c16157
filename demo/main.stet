// Prints the calendar that a pottery studio would send to one customer.
import calendar_file { Move, Person, Series }
import io
import zone { LocalTime }

fn main() {
  pottery = Series {
    id: "pottery-spring-2027",
    title: "Pottery for beginners",
    time_zone: "Europe/Berlin",

    // Tuesdays, apart from the week after Easter, and then a Saturday for the firing.
    starts: [
      local("2027-03-09T18:00"),
      local("2027-03-16T18:00"),
      local("2027-03-23T18:00"),
      local("2027-04-06T18:00"),
      local("2027-04-13T18:00"),
      local("2027-04-17T10:00"),
    ],
    length: 90m,
    updated: Clock.now(),
    location: "Studio 1, Mühlenweg 4",
    description: "Bring an apron, and trim your nails.\nClay, glazes and the firing are included.",
    moves: [Move { from: local("2027-03-16T18:00"), to: local("2027-03-17T19:00") }],
    organizer: Person { email: "studio@example.com", name: "The Mill" },
    attendees: [Person { email: "zoe@example.org", name: "Zoë Lee" }],
  }

  // The text has its own line breaks, so it's written as it is.
  io.write_stdout(calendar_file.write("example.com", [pottery]))
}

fn local(text: Str) -> LocalTime { LocalTime.read(text) else panic("not a date and time") }
