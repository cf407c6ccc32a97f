// What only a florist can do to a subscription.
import calls
import icons { Icon }
import router
import widgets/dialog
import widgets/menus { Menu, MenuItem }
import ../../src/amendments
import ../../src/subscriptions { Details }
import ./amend_dialogs { CustomerDialog, RescheduleDialog }
import ./payment_dialogs { RefundDialog, RenewDialog }

type Job = renew | refund | reschedule | change_customer

pub view ManageButtons(details: Details) {
  var job: Job? = none
  live name = details.customer.name
  live is_going = details.balance.delivered < details.balance.bought
  live decision = calls.deciding_on(details.balance)

  action delete() {
    skip if running

    detail = "This is for one that was entered by mistake. Its payments go with it."
    if await dialog.confirm(
      "Delete {@name}'s subscription?",
      detail: detail,
      accept: "Delete it",
      is_destructive: true,
    ) {
      await Server.amendments.delete(@decision.seen)
      router.replace("/subscriptions")
    }
  }

  <div class="row">
    <Menu>
      view label() { "Manage" <Icon name={icons.chevron_down}/> }
      <MenuItem on.click={@job = :change_customer}>"Change name or email"</MenuItem>
      if @is_going {
        <MenuItem on.click={@job = :reschedule}>"Reschedule"</MenuItem>
        <MenuItem on.click={@job = :refund}>"Refund or cancel"</MenuItem>
      }
      if details.balance.delivered == 0 {
        <MenuItem class="danger" on.click={delete()}>"Delete"</MenuItem>
      }
    </Menu>
    <button class="primary" on.click={@job = :renew}>"Renew"</button>
  </div>
  if @job is some(job) {
    match job {
      :change_customer => <CustomerDialog details={details} on.close={@job = none}/>
      :reschedule => <RescheduleDialog timing={details.timing} on.close={@job = none}/>
      :renew => <RenewDialog name={@name} balance={details.balance} on.close={@job = none}/>
      :refund => <RefundDialog details={details} on.close={@job = none}/>
    }
  }
}
