// The page. Each screen is a view with an address. They're in the files that are imported here.
import calls { CallError }
import site
import ./account_screen
import ./details_screen
import ./import_screen
import ./inbox_screen
import ./layout { Layout, Welcome }
import ./memo_list
import ./overdue_screen
import ./people_screen
import ./proofread_screen
import ./read_screen
import ./reset_screens
import ./sign_in { SignInForm }
import ./store_screens
import ./stores_screen
import ./tracking_screen
import ./write_screen

const config = site.Config {}

// This takes a screen's place if there's no such address, or if a query that the screen awaits is
// refused. It's drawn inside whichever of that screen's layouts weren't refused.
view ErrorPage(error: CallError) at else in Layout {
  // If a session has just ended, the layout is already offering a sign-in.
  if error.kind is :signed_out and not Server.session_ended {
    <Welcome><SignInForm/></Welcome>
  } else {
    <div class="refusal stack">
      <h1>{error.message}</h1>
      <a href="/">"Go to the memos"</a>
    </div>
  }
}
