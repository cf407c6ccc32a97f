// One subscription, as both its customer and the florist see it.
import locale
import ../../src/state { Payment, Shop }
import ../../src/subscriptions { Details }
import ./amend_dialogs { DeliveryDialog }
import ./bouquet { Bouquet }
import ./dates { Dates }
import ./time_off { TimeOff }
import ./words

pub view SubscriptionView(details: Details, settings: Shop) {
  <Overview details={details} settings={settings}/>
  <Dates details={details} settings={settings}/>
  <div class="columns">
    <DeliverySection details={details}/>
    <TimeOff details={details}/>
    <Payments payments={details.payments}/>
  </div>
}

fn routine(details: Details, settings: Shop) -> Text {
  rhythm = words.rhythm(details.timing.rhythm)
  if settings.rounds.size == 1 { return rhythm }
  round = words.round(settings.rounds[details.round].timetable.delivery_day)
  starts = details.round_starts else return "{rhythm} · {round}"
  "{rhythm} · {round} from {words.day(starts)}"
}

view Overview(details: Details, settings: Shop) {
  live balance = details.balance
  live left = @balance.bought - @balance.delivered

  <div class="hero">
    <Bouquet blooms={@balance.delivered} buds={@left}/>
    <div>
      <p class="eyebrow">{routine(details, settings)}</p>
      <h2>
        if details.next is some(next) {
          "Next bouquet on {locale.date(next, :full)}"
        } else if @left > 0 {
          "The shop has yet to confirm {words.bouquets(@left)}"
        } else {
          "This run has ended"
        }
      </h2>
      if details.next_cutoff is some(cutoff) {
        <p class="cutoff">"It can be paused until {words.cutoff(cutoff)}, shop time."</p>
      } else if details.next is not none {
        <p class="cutoff">"Its cutoff has passed, so only the shop can pause it now."</p>
      }
      <dl class="figures">
        <div><dt>"Bought"</dt><dd>"{@balance.bought}"</dd></div>
        <div><dt>"Delivered"</dt><dd>"{@balance.delivered}"</dd></div>
        <div><dt>"To come"</dt><dd>"{@left}"</dd></div>
        if details.ends is some(ends) {
          <div><dt>"Last bouquet"</dt><dd>{locale.date(ends)}</dd></div>
        }
      </dl>
    </div>
  </div>
}

view DeliverySection(details: Details) {
  var is_editing = false

  delivery = details.delivery

  <section>
    <header>
      <h2>"Delivery"</h2>
      <button class="ghost small" aria-label="Edit delivery details" on.click={@is_editing = true}>
        "Edit"
      </button>
    </header>
    if @is_editing {
      <DeliveryDialog details={details} on.close={@is_editing = false}/>
    }
    <div class="delivery">
      <p>{delivery.address}</p>
      if not delivery.phone.is_blank() { <p>{delivery.phone}</p> }
      if not delivery.notes.is_blank() { <p class="muted">{delivery.notes}</p> }
    </div>
  </section>
}

view Payments(payments: [Payment]) {
  <section>
    <header><h2>"Payments"</h2></header>
    <ul class="list payments">
      for index, payment in payments key index {
        verb = if payment.bouquets < 0 { "Refunded" } else { "Paid for" }
        <li>
          <div>
            <p>"{verb} {words.bouquets(payment.bouquets.abs())}"</p>
            if not payment.note.is_blank() { <small>{payment.note}</small> }
          </div>
          <span class="muted">{locale.date(payment.date)}</span>
        </li>
      }
    </ul>
  </section>
}
