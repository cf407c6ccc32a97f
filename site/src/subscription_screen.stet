// One subscription at an address of its own, which is how a florist reaches it.
import widgets/toasts
import ../../src/customers
import ../../src/shop
import ../../src/subscriptions
import ./layout { Shell }
import ./manage { ManageButtons }
import ./subscription { SubscriptionView }

view SubscriptionScreen(id: Text) at "/subscriptions/{id}" in Shell {
  live details = await Server.subscriptions.one(id)
  live settings = await Server.shop.settings()

  <title>{@details.customer.name}</title>
  <header>
    <hgroup>
      <h1>{@details.customer.name}</h1>
      <p>
        if @details.customer.email is some(email) {
          "{email}"
        } else {
          "No email, so the shop looks after their dates."
        }
      </p>
    </hgroup>
    if @details.may_manage { <ManageButtons details={@details}/> }
  </header>
  if @details.may_manage and @details.customer.email is some(email) {
    <InvitationNotice id={id} email="{email}"/>
  }
  <SubscriptionView details={@details} settings={@settings}/>
}

view InvitationNotice(id: Text, email: Text) {
  live status = Server.customers.invitation_status(id)

  if @status is some(some(status)) {
    <p class="alert warning row" role="status">
      <span>
        "{email} has yet to accept the invitation."
        if status is :waiting {
          " Mail isn't set up, so the invitation to {email} is waiting. It will be sent once mail works."
        }
      </span>
      <button
        class="small end"
        on.click={
          await Server.customers.invite_again(id)
          toasts.show("A new invitation is on its way to {email}.")
        }
      >
        "Invite again"
      </button>
    </p>
  }
}
