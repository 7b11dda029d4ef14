// What a person tells the club about themselves.
import calls { Edit }
import server/backend { Tx, User }
import server/private_rows { Private }
import ./access
import ./account
import ./people
import ./state { Phone, State, UserName }

pub data Profile { name: UserName, phone: Phone? }

export query mine(user: User, db: State) -> Profile {
  Profile { name: account.name_of(db, user.id), phone: access.own_phone(db, user) }
}

export mutation update(user: User, edit db: State, edit tx: Tx, profile: Edit<Profile>) -> Profile {
  edited = profile.over(mine(user, db))
  if people.would_borrow_name(db, tx, user.id, edited.name) {
    fail calls.invalid(name_is_taken, field: "name")
  }

  db.names.put(user.id, edited.name)
  if edited.phone is some(phone) {
    db.phones.put(user.id, Private(user.id, phone))
  } else {
    db.phones.remove(user.id)
  }

  edited
}

const name_is_taken = "Someone in the club already has that name. Add a surname or an initial."
