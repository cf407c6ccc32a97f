// Records a renewal or a refund.
import calls
import widgets/dialog
import widgets/toasts
import ../../src/sales
import ../../src/subscriptions { Balance, Details }
import ../../src/timeline { Slot }
import ./layout { Field, FormButtons }
import ./words

pub view RenewDialog(name: Str, balance: Balance, on.close) {
  live decision = calls.deciding_on(balance)

  <dialog.Dialog aria-label="Renew" on.close={on.close()}>
    <form
      on.submit={
        await Server.sales.renew(@decision.seen, form)
        toasts.show("The payment is recorded.", kind: :success)
        await on.close()
      }
    >
      <h2>"{name} has paid for more"</h2>
      <p class="muted">"{standing(balance)} The new ones go on the end."</p>
      <PaymentFields suggested={12}/>
      <FormButtons submit="Record payment" on.cancel={on.close()}/>
    </form>
  </dialog.Dialog>
}

pub view RefundDialog(details: Details, on.close) {
  live decision = calls.deciding_on(details.balance)

  <dialog.Dialog aria-label="Refund" on.close={on.close()}>
    <form
      on.submit={
        await Server.sales.refund(@decision.seen, form)
        toasts.show("The refund is recorded.", kind: :success)
        await on.close()
      }
    >
      <h2>"Refund {details.customer.name}"</h2>
      <p class="muted">{refundable(details.slots)}</p>
      <PaymentFields suggested={1}/>
      <FormButtons submit="Record refund" on.cancel={on.close()}/>
    </form>
  </dialog.Dialog>
}

fn standing(balance: Balance) -> Text {
  "They have {words.bouquets(balance.bought - balance.delivered)} to come."
}

fn refundable(slots: [Slot]) -> Text {
  to_come = words.bouquets(slots.count(slot => slot.status is :scheduled))
  match slots.count(slot => slot.status is :unmarked) {
    0 => "They have {to_come} to come. A refund comes off the end, and refunding them all cancels the run."
    unmarked => "They have {to_come} to come, and {unmarked} still to be marked. A refund comes off the end, and can only take those to come."
  }
}

view PaymentFields(suggested: Int) {
  <Field label="Bouquets" name="bouquets" type="number" value="{suggested}" required autofocus/>
  <Field label="Note, which the customer sees" name="note" placeholder="Receipt number or amount"/>
}
