// Moves a subscription to another round, after showing what that would do.
import calls
import locale
import widgets/dialog
import widgets/toasts
import ../../src/rota { RoundId }
import ../../src/state { Shop }
import ../../src/subscriptions { Details }
import ../../src/switches { SwitchPlan }
import ./layout { FormButtons }
import ./rounds { Choice, RoundField }
import ./unmailed
import ./words

// A florist may also choose the round that a customer is waiting to start, to bring that forward.
pub fn choices_for(details: Details, shop: Shop) -> List<Choice> {
  rounds.choices(shop).filter(choice => {
    if details.may_manage {
      choice.id != details.round or details.round_starts is not none
    } else {
      choice.id != details.round and choice.is_offered
    }
  })
}

pub view SwitchDialog(details: Details, among: [Choice], on.close) {
  var round: RoundId = among[0].id
  live plan = Server.switches.plan(details.id, @round)

  <dialog.Dialog aria-label="Switch round" on.close={on.close()}>
    <div class="stack">
      <h2>"Switch round"</h2>
      <RoundField label="New round" among={among} round={edit @round}/>
      if @plan.failure is some(refusal) {
        <p class="alert warning" role="status">{refusal.message}</p>
        <footer class="row"><button class="end" on.click={on.close()}>"Cancel"</button></footer>
      } else if @plan is some(shown) {
        <SwitchForm
          key={shown.round}
          plan={shown}
          is_florist={details.may_manage}
          on.close={on.close()}
        />
      }
    </div>
  </dialog.Dialog>
}

view SwitchForm(plan: SwitchPlan, is_florist: Bool, on.close) {
  live decision = calls.deciding_on(plan)

  <form
    on.submit={
      await Server.switches.switch_round(@decision.seen)
      toasts.show("The switch is saved.", kind: :success)
      if is_florist { await unmailed.warn() }
      await on.close()
    }
  >
    <div class="alert stack" role="status">
      <p>"The switch starts with the round of {words.long_day(plan.starts)}."</p>
      if plan.dates.last() is some(ends) {
        <p>"The dates will be {locale.list(plan.dates.map(words.day))}."</p>
        <p>"The last bouquet will come on {locale.date(ends)}."</p>
      }
    </div>
    <FormButtons submit="Switch" on.cancel={on.close()}/>
  </form>
}
