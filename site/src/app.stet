// The page. Each screen is a view with an address. To add one, write it in a file of its own and
// import that file here.
import calls { CallError }
import site
import ./layout { Doorstep, Layout }
import ./account_screen
import ./bouquet { Bouquet }
import ./closures_screen
import ./home_screen
import ./people_screen
import ./renewals_screen
import ./reset_screens
import ./roster_screen
import ./sale_screen
import ./settings_screen
import ./sign_in { SignInForm }
import ./subscription_screen
import ./week_screen

const config = site.Config {}

// This takes a screen's place if there's no such address, or if a query that the screen awaits is
// refused.
view ErrorPage(error: CallError) at else in Layout {
  // If a session has just ended, the layout is already offering a sign-in.
  if error.kind is :signed_out and not Server.session_ended {
    <Doorstep><SignInForm/></Doorstep>
  } else {
    <div class="empty">
      <Bouquet blooms={0} buds={3}/>
      <h1>{error.message}</h1>
      <a href="/">"Back to the start"</a>
    </div>
  }
}
