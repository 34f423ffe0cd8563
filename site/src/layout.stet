// What the screens share.
import widgets/dialog
import widgets/toasts
import widgets/tooltips
import ./sign_in { SignInAgain }

// Goes around `Shell` and the error page. An embedded showcase does without it, so that it never
// asks anyone to sign in.
pub view Layout(children: view()) {
  <title>"Quote Me Fairly"</title>
  if Server.session_ended { <SignInAgain/> }

  // An invisible screen keeps its typing and its scroll position.
  <div class.signed-out={Server.session_ended}>children()</div>
  <dialog.ConfirmDialog/>
  <toasts.ToastList/>
  <tooltips.Tooltips/>

  // The last title wins, and the screen's may be private.
  if Server.session_ended { <title>"Sign in again"</title> }
}

// An input and its label. If what's typed is refused, Stet puts the reason after the label, inside
// the div.
pub view Field(label: Str, ...input) {<div><label>{label} <input .../></label></div>}
