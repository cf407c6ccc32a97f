// The forms that correct a subscription.
import calls
import editing { Draft }
import widgets/dialog
import ../../src/amendments
import ../../src/calendar { Week }
import ../../src/sales { StartWeeks }
import ../../src/subscriptions { Details, Timing }
import ./layout { Field, FormButtons }
import ./plan_fields { PlanFields }

pub view DeliveryDialog(details: Details, on.close) {
  var draft = Draft.of(details.delivery)

  <dialog.Dialog aria-label="Delivery details" on.close={on.close()}>
    <form
      edits={edit @draft}
      key={details.id}
      on.submit={
        await Server.amendments.set_delivery(details.id, form)
        await on.close()
      }
    >
      <h2>"Delivery details"</h2>
      <Field label="Delivery address" value={edit @draft.address} required/>
      <Field label="Phone" type="tel" value={edit @draft.phone}/>
      <div>
        <label>
          "Notes"
          <textarea
            value={edit @draft.notes}
            placeholder="No lilies. Leave on the porch."
          ></textarea>
        </label>
      </div>
      <FormButtons submit="Save" on.cancel={on.close()}/>
    </form>
  </dialog.Dialog>
}

pub view CustomerDialog(details: Details, on.close) {
  var draft = Draft.of(details.customer)

  <dialog.Dialog aria-label="Name and email" on.close={on.close()}>
    <form
      edits={edit @draft}
      key={details.id}
      on.submit={
        await Server.amendments.set_customer(details.id, form)
        await on.close()
      }
    >
      <h2>"Name and email"</h2>
      <Field label="Name" value={edit @draft.name} required/>
      <Field label="Email" type="email" value={edit @draft.email}/>
      <p class="muted">
        "Whoever has this address can see and pause the subscription. A new address gets an invitation."
      </p>
      <FormButtons submit="Save" on.cancel={on.close()}/>
    </form>
  </dialog.Dialog>
}

pub view RescheduleDialog(timing: Timing, on.close) {
  live starts = Server.amendments.start_weeks(timing.id)

  <dialog.Dialog aria-label="Reschedule" on.close={on.close()}>
    if @starts is some(starts) {
      <RescheduleForm timing={timing} starts={starts} on.close={on.close()}/>
    }
  </dialog.Dialog>
}

view RescheduleForm(timing: Timing, starts: StartWeeks, on.close) {
  live decision = calls.deciding_on(timing)
  var rhythm = timing.rhythm
  var first_week: Week =
    starts.choices.first_where(it => it.week == timing.next_week)?.week else starts.first_open

  <form
    on.submit={
      await Server.amendments.reschedule(@decision.seen, form)
      await on.close()
    }
  >
    <h2>"Reschedule"</h2>
    <p class="muted">"The remaining bouquets are laid out again, around the same pauses."</p>
    <div class="fields">
      <PlanFields starts={starts} rhythm={edit @rhythm} first_week={edit @first_week}/>
    </div>
    <FormButtons submit="Save" on.cancel={on.close()}/>
  </form>
}
