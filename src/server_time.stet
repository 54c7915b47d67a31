// The time that the page counts down by, since a device's own may be wrong. It's a query of its own
// because the server would otherwise run all of a game's again every two seconds.
import server/backend { Now, User }

export query read(_user: User, now: Now) -> Moment { now }
