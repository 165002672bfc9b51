// Who may see what. Handlers leave every test of the caller to these functions.
import error
import server/http { SignedIn }
import ./chart { Chart }
import ./state { secretariat_role }

// Someone who works at the house.
pub check Viewer { pub readonly id: Text, is_secretariat: Bool }

// An account gives no rights by itself, so someone who has left their last post sees nothing.
pub fn viewer_for(chart: Chart, caller: SignedIn<Text>) -> Viewer {
  is_secretariat = caller.role >= secretariat_role
  if not is_secretariat and not chart.employs(caller.id) {
    fail error.forbidden("you hold no post", code: "no_post")
  }

  Viewer { id: caller.id, is_secretariat }
}
