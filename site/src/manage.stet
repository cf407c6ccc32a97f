// What only a florist can do to a subscription.
import icons { Icon }
import widgets/menus { Menu, MenuItem }
import ../../src/subscriptions { Details }
import ./payment_dialogs { RefundDialog, RenewDialog }

type Job = renew | refund

pub view ManageButtons(details: Details) {
  var job: Job? = none
  live name = details.customer.name
  live is_going = details.balance.delivered < details.balance.bought

  <div class="row">
    <Menu>
      view label() { "Manage" <Icon name={icons.chevron_down}/> }
      if @is_going {
        <MenuItem on.click={@job = :refund}>"Refund or cancel"</MenuItem>
      }
    </Menu>
    <button class="primary" on.click={@job = :renew}>"Renew"</button>
  </div>
  if @job is some(job) {
    match job {
      :renew => <RenewDialog name={@name} balance={details.balance} on.close={@job = none}/>
      :refund => <RefundDialog name={@name} balance={details.balance} on.close={@job = none}/>
    }
  }
}
