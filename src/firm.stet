// The firm's name and introduction.
import calls { Edit }
import server/backend { Staff, Tx, User }
import ../share/words { is_visible }
import ./access
import ./state { Firm, FirmName, Introduction, State }

pub data Profile { name: FirmName, introduction: Introduction }

fn profile_of(firm: Firm) -> Profile {
  Profile { name: firm.name, introduction: firm.introduction }
}

export query profile(_user: User?, db: State) -> Profile by anyone { profile_of(db.firm) }

// The form asks for this, so that it's only shown to someone who could save it.
export query profile_to_edit(staff: Staff, db: State) -> Profile {
  access.check_may_describe_firm(staff.role)
  profile_of(db.firm)
}

export mutation describe(_: Staff, edit db: State, edit tx: Tx, change: Edit<Profile>) -> Profile {
  access.check_may_describe_firm(tx.role)
  Profile { name, introduction } = change.over(profile_of(db.firm))
  if not is_visible(name) {
    fail calls.invalid("Enter a name of up to 60 characters.", field: "name")
  }

  db.firm = Firm { name, introduction }
  profile_of(db.firm)
}
