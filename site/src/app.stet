// The page. Each screen is a view with an address. To add one, write it in a file of its own and
// import that file here.
import calls { CallError }
import router
import site
import widgets/dialog
import ../../src/assessments
import ../../src/estimates
import ../../src/measures
import ../../src/stages
import ../../src/trees
import ./layout { Layout }
import ./account_screen
import ./assessment_screen
import ./details_forms
import ./form_dialog
import ./home_screen
import ./kept_typing { LeftoverTyping }
import ./node_forms
import ./people_screen
import ./reset_screens
import ./welcome { Welcome }

// Nothing that someone wrote is erased from the page until the person has been asked, and said yes.
claim before Server.estimates.withdraw(_, _, _) { dialog.confirm returned true }
claim before Server.trees.remove(_, _) { dialog.confirm returned true }
claim before Server.measures.remove(_, _, _) { dialog.confirm returned true }
claim before Server.assessments.delete(_) { dialog.confirm returned true }

// Nor does a round open or close without a yes.
claim before Server.stages.open(_) { dialog.confirm returned true }
claim before Server.stages.close(_, _) { dialog.confirm returned true }

// `deciding_on` would refuse a yes for a change from before its question, so it's only for a button
// that asks none. The rest use `asking.about`.
claim never uses calls.deciding_on except [node_forms.ReuseButton]

// A plain Dialog would close at a stray click, with whatever had been typed in it.
claim never uses dialog.Dialog except [form_dialog.FormDialog]

// The page's settings, which an ordinary app leaves as they are.
const config = site.Config {}

// This takes a screen's place if there's no such address, or if a query that the screen awaits is
// refused.
view ErrorPage(error: CallError) at else in Layout {
  // If a session has just ended, the layout is already offering a sign-in.
  if error.kind is :signed_out and not Server.session_ended {
    <Welcome/>
  } else {
    <main class="flow narrow">
      <h1>{error.message}</h1>
      if error.kind is :not_found and router.segments() is ["assessments", id] {
        <LeftoverTyping id={id} key={id}/>
      }
      <a href="/">"Go to your assessments"</a>
    </main>
  }
}
