// A subscription as its customer and the florist see it.
import server/backend { User }
import ./access { Opened }
import ./state { Customer, Delivery, State }

pub data Details { key id: Text, customer: Customer, delivery: Delivery }

export query mine(user: User, db: State) -> List<Details> { access.own(db, user).map(details) }

fn details(opened: Opened) -> Details {
  Details {
    id: opened.id,
    customer: opened.subscription.customer,
    delivery: opened.subscription.delivery,
  }
}
