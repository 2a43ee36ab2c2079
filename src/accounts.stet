// Logging in and out, and choosing a password. Nobody signs up by themselves: an account is made
// when the accreditation body appoints a quality manager.
import settings
import server/account
import server/http { Anyone, NoLimit, Request, Response, SignedIn }
import server/members
import server/password_reset
import server/verbs { Verbs }
import ./mailing
import ./state { database }

pub fn add_routes(edit router: http.Router<Text>) {
  router.write("POST /logout", log_out)
  router.write("POST /forgot", ask_for_code)

  // These hash a password, so they get a longer time limit.
  router.with(members.slow, group => {
    group.write("POST /login", log_in)
    group.write("POST /password", choose_password)
  })

  router.background(mail_codes)
}

fn log_out(caller: SignedIn<Text>, request: Request) -> Response {
  members.log_out(request, caller, database)
}

// The library limits the callers of these three routes itself.
fn log_in(_: Anyone<NoLimit>, request: Request) -> Response {
  members.log_in_by_name(request, database)
}

fn ask_for_code(_: Anyone<NoLimit>, request: Request) -> Response {
  password_reset.request_code(request, account.text_in(request, "name"), database)
  http.empty(202)
}

fn choose_password(_: Anyone<NoLimit>, request: Request) -> Response {
  (code, password) = (account.text_in(request, "code"), account.password_in(request))
  password_reset.finish(request, code, password, database, (_, _) => http.empty(204))
}

fn mail_codes() {
  password_reset.mail_codes(
    settings.Given<mailing.Sender>.get().address.as_str(),
    database,
    code => "To choose your password, send it to POST /password with this code.\n\nCode: {code}\n",
    subject: "Choose your password for scope rechecks",
  )
}
