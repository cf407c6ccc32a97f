// The subscriptions that are about to run out, and those that just have.
import locale
import ../../src/roster { Summary }
import ../../src/shop
import ./layout { Shell }
import ./payment_dialogs { RenewDialog }

view RenewalsScreen() at "/running-out" in Shell {
  live renewals = await Server.roster.renewals()
  live settings = await Server.shop.settings()

  <title>"Running out"</title>
  <header>
    <hgroup>
      <h1>"Running out"</h1><p>"It's a good time to ask these customers about another run."</p>
    </hgroup>
  </header>
  <div class="columns">
    <section>
      <header>
        <h2>"{@settings.running_out_at.with_noun("date", "dates")} or fewer ahead"</h2>
      </header>
      <RenewalList
        summaries={@renewals.running_out}
        shows_contact={true}
        empty="Nobody is near the end of their run."
      />
    </section>
    <section>
      <header><h2>"Recently ended"</h2></header>
      <RenewalList
        summaries={@renewals.just_ended}
        shows_contact={true}
        empty="No run has ended lately."
      />
    </section>
  </div>
}

pub view RenewalList(summaries: [Summary], empty: Str, shows_contact: Bool = false) {
  if summaries.is_empty() { <p class="empty">{empty}</p> }
  <ul class="list renewals">
    for summary in summaries {
      <RenewalRow summary={summary} shows_contact={shows_contact}/>
    }
  </ul>
}

view RenewalRow(summary: Summary, shows_contact: Bool) {
  var is_renewing = false
  live name = summary.customer.name

  <li>
    <div>
      <a class="name" href="/subscriptions/{summary.id}">{@name}</a>
      <small>{progress(summary)}</small>
      if shows_contact {
        <p class="row contact">
          if summary.customer.email is some(email) { <a href="mailto:{email}">"{email}"</a> }
          <span>{summary.delivery.phone}</span>
        </p>
      }
    </div>
    <button class="small" aria-label="Renew {@name}" on.click={@is_renewing = true}>"Renew"</button>
    if @is_renewing {
      <RenewDialog name={@name} balance={summary.balance} on.close={@is_renewing = false}/>
    }
  </li>
}

fn progress(summary: Summary) -> Text {
  ends = locale.date(summary.ends else return "")
  left = summary.balance.bought - summary.balance.delivered
  if left == 0 {
    "Last bouquet on {ends}"
  } else {
    "{left} of {summary.balance.bought} left · ends {ends}"
  }
}
