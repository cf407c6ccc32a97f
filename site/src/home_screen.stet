// A customer's first screen. A florist is sent on to the week's work.
import icons { Icon }
import router
import ../../src/account
import ../../src/shop
import ../../src/subscriptions
import ./layout { Shell }
import ./subscription { SubscriptionView }

view HomeScreen() at "/" in Shell {
  live mine = await Server.subscriptions.mine()
  live settings = await Server.shop.settings()
  live is_florist = await Server.account.is_florist()

  task go_to_work {
    run while @is_florist

    router.replace("/week")
  }

  if @is_florist { return }
  <h1>"Your bouquets"</h1>
  if @mine.is_empty() {
    <div class="empty">
      <Icon name={icons.sprout}/>
      <h2>"No bouquets yet"</h2>
      <p>
        "Give the shop the email address that you signed in with. Once they've recorded your payment, your dates will be here."
      </p>
    </div>
  }
  for details in @mine {
    if @mine.size > 1 { <h2>"To {details.delivery.address}"</h2> }
    <SubscriptionView details={details} settings={@settings}/>
  }
}
