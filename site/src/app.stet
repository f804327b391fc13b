// The page. Each screen is a view with an address, which is served because its file is listed here.
import calls { CallError }
import site
import ./account_screen
import ./closures_screen
import ./container_screen
import ./containers_screen
import ./home_screen
import ./importer_screen
import ./importers_screen
import ./invoice_screen
import ./invoices_screen
import ./layout { Layout }
import ./new_invoice_screen
import ./people_screen
import ./removed_screen
import ./reset_screens
import ./returned_screen
import ./settings_screen
import ./sign_in { SignInForm }
import ./terms_screen

const config = site.Config {}

// This takes a screen's place if there's no such address, or if a query that the screen awaits is
// refused.
view ErrorPage(error: CallError) at else in Layout {
  // If a session has just ended, the layout is already offering a sign-in.
  if error.kind is :signed_out and not Server.session_ended {
    <main class="welcome"><SignInForm/></main>
  } else {
    <main class="flow narrow">
      <h1>{error.message}</h1>
      <a href="/">"Go to the first screen"</a>
    </main>
  }
}
