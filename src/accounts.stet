// The accounts of the store's staff. Shoppers need none, and nobody can sign themselves up.
import json { Json }
import server/account
import server/http { Anyone, Created, NoLimit, Request, Response, SignedIn, Staff }
import server/members
import server/verbs { Verbs }
import ./state { database, manager_role }

pub fn add_routes(edit router: http.Router<Text>) {
  router.write("POST /logout", log_out)
  router.read("GET /clerks", list_clerks)
  router.write("DELETE /clerks/:id", remove_clerk)

  // These hash a password, so they get a longer time limit.
  router.with(members.slow, group => {
    group.write("POST /login", log_in)
    group.write("POST /password", change_password)
    group.write("POST /clerks", add_clerk)
  })
}

// server/members limits the rate of logins itself.
fn log_in(_: Anyone<NoLimit>, request: Request) -> Response {
  members.log_in_by_name(request, database)
}

fn log_out(caller: SignedIn<Text>, request: Request) -> Response {
  members.log_out(request, caller, database)
}

data PasswordForm is Json { old_password: account.Password, new_password: account.Password }

fn change_password(caller: SignedIn<Text>, request: Request, take form: PasswordForm) -> Response {
  PasswordForm { old_password, new_password } = take form
  members.new_password(request, caller, old_password, new_password, database, (_, member) => {
    http.json_of(200, AccountView { id: member.id, name: member.name })
  })
}

data ClerkForm is Json { name: Text, password: Text }
data AccountView is Json { id: Text, name: Text }
data ClerkList is Json { clerks: List<AccountView> }

fn add_clerk(manager: Staff<Text>, request: Request, form: ClerkForm) -> Response {
  password = members.hash_password(form.password, database)
  database.write(request, manager, (_, tx) => {
    clerk = members.add_account(edit tx, form.name, password, database)
    Created(AccountView { id: clerk.id, name: clerk.name }).respond()
  })
}

fn list_clerks(_: Staff<Text>) -> ClerkList {
  clerks = database.members().list().items.filter(member => member.role < manager_role)
  ClerkList { clerks: clerks.map(clerk => AccountView { id: clerk.id, name: clerk.name }) }
}

fn remove_clerk(manager: Staff<Text>, request: Request, id: Str) -> Response {
  database.write(request, manager, (_, tx) => {
    members.remove_account(edit tx, id, members.as_staff(manager), database)
    http.empty(204)
  })
}
