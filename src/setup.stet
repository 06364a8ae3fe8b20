// The church's settings.
import calls { Edit }
import tzdata
import server/backend { Staff, User }
import ../share/church { Church }
import ./roles
import ./state { State }

export query church(_: User?, db: State) -> Church by anyone { db.church }

export query time_zones(staff: Staff) -> List<Text> {
  roles.check_at_least(staff.role, :coordinator)
  tzdata.names()
}

// allow(mass-assignment): A coordinator may set every one of the settings.
export mutation save(staff: Staff, edit db: State, change: Edit<Church>) -> Church {
  roles.check_at_least(staff.role, :coordinator)
  changed = change.over(db.church)
  if tzdata.load(changed.time_zone) is none {
    fail calls.invalid("Choose a time zone from the list.")
  }

  db.church = changed
  changed
}
