// An agent previews an importer's next invoice, and issues it.
import calls
import time { Date }
import server/backend { Now, Staff, User }
import ./access
import ./drafting
import ./invoice { Contents }
import ./state { State }

pub data Request { importer_id: Text, last_day: Date }

export query preview(staff: Staff, db: State, now: Now, request: Request) -> Contents {
  importer = access.importer(db, User.of_staff(staff), request.importer_id)
  calendar = db.calendar(now)
  if request.last_day > calendar.today {
    fail calls.invalid("The last day can't be after today.", field: "last_day")
  }

  drafting.draft(db, importer, calendar, request.last_day)
}
