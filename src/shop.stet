// The shop's settings.
import calls { Edit }
import tzdata
import server/backend { Staff, User }
import ./state { Shop, State }

export query settings(_: User, db: State) -> Shop { db.settings() }

export query is_set_up(_: Staff, db: State) -> Bool { db.shop is not none }

export query time_zones(_: Staff) -> List<Text> { tzdata.names() }

// allow(mass-assignment): a florist may change every setting.
export mutation update(_: Staff, edit db: State, change: Edit<Shop>) -> Shop {
  shop = change.over(db.settings())
  if tzdata.load(shop.time_zone) is none {
    fail calls.invalid(
      "Choose a time zone from the list, such as America/Chicago.",
      field: "time_zone",
    )
  }

  db.shop = shop
  shop
}
