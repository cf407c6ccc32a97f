// Where a florist records that a customer has paid for a new run.
import router
import text_search
import widgets/combobox
import ../../src/calendar { Week }
import ../../src/people
import ../../src/rota { RoundId }
import ../../src/run { Rhythm }
import ../../src/sales { Plan, Quantity }
import ../../src/shop
import ./bouquet { Bouquet }
import ./layout { Field, FormButtons, Shell }
import ./plan_fields { PlanFields }
import ./rounds { RoundField }
import ./words

view SaleScreen() at "/subscriptions/new" in Shell {
  live starts = await Server.sales.start_weeks()
  live settings = await Server.shop.settings()
  live choices = rounds.choices(@settings)
  var round: RoundId = (@choices.first_where(it => it.is_offered) else @choices[0]).id
  var bouquets: Quantity? = 12
  var rhythm = Rhythm.weekly
  var first_week: Week = @starts[@round].first_open
  var suggested: Week = @first_week

  // Each round has its own first open week, but a later one that the florist chose can stay.
  fn suggest_a_week() {
    first_open = @starts[@round].first_open
    if @first_week == @suggested or @first_week < first_open { @first_week = first_open }
    @suggested = first_open
  }

  <title>"New subscription"</title>
  <h1>"New subscription"</h1>
  <div class="columns sale">
    <form
      class="card wide"
      on.submit={
        // allow(unchecked-edit): this only adds, and the first week is just a suggestion.
        id = await Server.sales.start(form)
        router.push("/subscriptions/{id}")
      }
    >
      <CustomerFields/>
      <Field label="Delivery address" name="address" required autocomplete="off"/>
      <div class="fields">
        <Field label="Phone" name="phone" type="tel" autocomplete="off"/>
        <Field label="Notes" name="notes" placeholder="No lilies. Leave on the porch."/>
      </div>
      <div class="fields">
        <Field
          label="Bouquets paid for"
          name="bouquets"
          type="number"
          value={edit @bouquets}
          required
        />
        if @choices.size > 1 {
          <RoundField
            label="Round"
            among={@choices}
            round={edit @round}
            on.change={suggest_a_week()}
          />
        }
        <PlanFields starts={@starts[@round]} rhythm={edit @rhythm} first_week={edit @first_week}/>
      </div>
      <Field
        label="Payment note"
        name="note"
        placeholder="Receipt number or amount. The customer sees this too."
      />
      <FormButtons submit="Record payment" on.cancel={router.push("/subscriptions")}/>
    </form>
    <aside class="hero">
      if @bouquets is some(count) {
        <Preview
          plan={Plan { bouquets: count, rhythm: @rhythm, first_week: @first_week, round: @round }}
        />
      } else {
        <p class="muted">"Enter a number of bouquets to see when the run would end."</p>
      }
    </aside>
  </div>
}

// Picking someone who has an account fills in their email, so the run can't go to a mistyped one.
view CustomerFields() {
  live accounts = Server.people.list()
  var name = ""
  var email = ""
  var is_email_picked = false
  live matches =
    (@accounts else []).filter(it => not @name.is_blank() and text_search.contains(it.name, @name))

  // Whoever has the email can see and pause the run, so it mustn't outlast the name it came with.
  fn rename(typed: Text) {
    if @is_email_picked { (@email, @is_email_picked) = ("", false) }
    @name = typed
  }

  <div class="fields">
    <div>
      <label>
        "Customer's name"
        <combobox.Combobox
          name="name"
          required
          text={@name}
          options={@matches[..min(@matches.size, 8)]}
          no_options=""
          on.input={rename(value)}
          on.pick={(@name, @email, @is_email_picked) = (value.name, value.email, true)}
        >
          view row(person) {
            <span class="two-lines">
              <span>"{person.name} ({person.email})"</span>
              if not person.has_subscription { <small>"No subscription"</small> }
            </span>
          }
        </combobox.Combobox>
      </label>
    </div>
    <div>
      <label>
        "Email, if they have one"
        <input
          name="email"
          type="email"
          value={edit @email}
          on.input={@is_email_picked = false}
          autocomplete="off"
        />
        <small>"A new address gets an invitation to sign in."</small>
      </label>
    </div>
  </div>
}

view Preview(plan: Plan) {
  live dates = Server.sales.preview(plan)

  <Bouquet blooms={plan.bouquets} buds={0}/>
  <div>
    <p class="eyebrow">{words.rhythm(plan.rhythm)}</p>
    <h2>{words.bouquets(plan.bouquets)}</h2>
    if @dates is some(all) {
      <dl class="figures">
        <div><dt>"First"</dt><dd>{words.date_or_dash(all.first())}</dd></div>
        <div><dt>"Last"</dt><dd>{words.date_or_dash(all.last())}</dd></div>
      </dl>
    }
  </div>
}
