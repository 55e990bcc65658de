// What the page calls each of the server's cases.
import messages { translate }
import ../../src/roles { Role }

pub fn role(which: Role) -> Text {
  match which {
    :newcomer => translate("Newcomer")
    :captain => translate("Captain")
    :steward => translate("Steward")
    :admin => translate("Admin")
  }
}
