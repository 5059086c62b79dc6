// Signing up, logging in and appointing organizers. An account is made only with the code that was
// mailed to its address, so whoever is signed in has confirmed theirs.
import error
import json { Json }
import server/account { Password }
import server/auth
import server/db { Tx }
import server/email_codes
import server/http { Anyone, MaybeStaff, NoLimit, Request, Response, SignedIn, Staff }
import server/members
import server/members_sql
import server/verbs { Verbs }
import ./model { Caller }

pub const accounts: members_sql.Accounts = members_sql.Accounts {
  options: members.Options { names: :confirmed_emails },
}

// Entrants and judges are ordinary members, since many people are both.
pub const organizer_role = 1

pub fn add_routes(edit router: http.Router<Text>) {
  // The library limits how often each of the public routes is called.
  router.write("POST /codes", post_code)
  router.write("POST /logout", post_logout)
  router.with(members.slow, group => {
    group.write("POST /signup", post_signup)
    group.write("POST /login", post_login)
  })

  router.change_after("PUT /organizers", find_appointee, put_organizer)
}

pub fn identify(request: http.SignInRequest) -> auth.SignIn<Text> {
  members_sql.identify_caller(request, accounts)
}

pub fn caller(user: MaybeStaff<Text>) -> Caller {
  Caller { id: user.caller.id, is_organizer: user.staff is not none }
}

pub fn add_organizer_from_settings() {
  members.add_admin_from_env("ORGANIZER_EMAIL", "ORGANIZER_PASSWORD", accounts, organizer_role)
}

data Appointment is Json { email: Text }

// Returns the member's id. The library can't look an address up inside a transaction.
fn find_appointee(_: Staff<Text>, take _key: http.CallKey, form: Appointment) -> Text {
  error.found(members_sql.by_name(form.email)).id
}

fn put_organizer(staff: Staff<Text>, edit tx: Tx, member_id: Text) {
  permission = members.as_staff(staff)
  members.set_role(edit tx, member_id, organizer_role, permission, accounts) catch refusal {
    // The library refuses to edit the caller's peers, who are organizers already.
    if refusal.code != "outranked" { fail refusal }
  }
}

data CodeRequest is Json { email: Text }

fn post_code(_: Anyone<NoLimit>, request: Request, form: CodeRequest) -> Response {
  email_codes.request(request, form.email, accounts)
  http.empty(202)
}

data SignUp is Json { email: Text, code: Text, password: Password }

fn post_signup(_: Anyone<NoLimit>, request: Request, form: SignUp) -> Response {
  claim before members.sign_up_and_log_in(_, new, _, _) {
    new.name == form.email and email_codes.is_valid(form.email, form.code, _) returned true
  }

  // The code comes first, so that only the address's owner learns whether it has an account.
  if not email_codes.is_valid(form.email, form.code, accounts) {
    fail error.forbidden("that code is wrong, or has expired", code: "bad_code")
  }

  login = members.Login(form.email, form.password)
  members.sign_up_and_log_in(request, login, accounts, (tx, member) => {
    email_codes.confirm(edit tx, member.owner(), form.code, accounts)
    http.json(201, json.object().put("id", member.id).finish())
  })
}

data LogIn is Json { email: Text, password: Password }

fn post_login(_: Anyone<NoLimit>, request: Request, form: LogIn) -> Response {
  members.log_in(request, members.Login(form.email, form.password), accounts, (_, member) => {
    http.json(200, json.object().put("id", member.id).finish())
  })
}

fn post_logout(caller: SignedIn<Text>, request: Request) -> Response {
  members.log_out(request, caller, accounts)
}
