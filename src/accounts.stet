// Administrators' accounts. Nobody joins by themselves: the owner invites them.
import error
import json { Json }
import server/account { Password }
import server/auth
import server/http { Anyone, Created, NoLimit, Reply, Request, Response, SignedIn, Staff }
import server/members { Member }
import server/password_reset
import server/verbs { Verbs }
import ./handover
import ./state { database }

pub fn add_routes(edit router: http.Router<Text>) {
  router.write("POST /logout", log_out)
  router.read("GET /administrators", list)
  router.write("POST /administrators", invite)
  router.write("DELETE /administrators/:id", disable)

  // These hash a password, so they get a longer time limit.
  router.with(members.slow, group => {
    group.write("POST /join", join)
    group.write("POST /login", log_in)
    group.write("POST /password", change_password)
  })
}

data Administrator is Json {
  id: Text,
  name: Text,
  is_owner: Bool,
  is_invited: Bool,
  is_disabled: Bool,
}

fn Administrator.new(member: Member) -> Administrator {
  Administrator {
    id: member.id,
    name: member.name,
    is_owner: handover.is_owner(member),
    is_invited: member.invited,
    is_disabled: member.disabled,
  }
}

data Administrators is Json { administrators: List<Administrator> }

fn list(_: SignedIn<Text>) -> Administrators {
  Administrators {
    administrators: database.members().list().items.map(member => Administrator(member)),
  }
}

data Invitation is Json { name: Text }

// The reply has a code, which the owner hands over, and which works once.
fn invite(owner: Staff<Text>, request: Request, invitation: Invitation) -> Response {
  code = auth.new_token()
  database.write(request, owner, (_, tx) => {
    member = password_reset.invite_by_hand(
      edit tx,
      invitation.name,
      code,
      members.as_staff(owner),
      database,
    )
    Created(Administrator(member)).respond().with_token("code", code)
  })
}

// The account is kept, so that a batch can still name the people who wrote and accepted it.
fn disable(owner: Staff<Text>, request: Request, id: Str) -> Response {
  database.write(request, owner, (_, tx) => {
    if id == tx.user_id {
      fail error.conflict("You can't disable yourself.", code: "own_account")
    }

    members.disable(edit tx, id, members.as_staff(owner), database)
    http.empty(204)
  })
}

data Joining is Json { code: Text, password: Password }

// The library limits the rate of these two itself.
fn join(_: Anyone<NoLimit>, request: Request, joining: Joining) -> Response {
  password_reset.finish(
    request,
    joining.code,
    joining.password,
    database,
    (_, _) => http.empty(204),
  )
}

fn log_in(_: Anyone<NoLimit>, request: Request) -> Response {
  members.log_in_by_name(request, database)
}

fn log_out(caller: SignedIn<Text>, request: Request) -> Response {
  members.log_out(request, caller, database)
}

data PasswordChange is Json { old_password: Password, new_password: Password }

fn change_password(caller: SignedIn<Text>, request: Request, change: PasswordChange) -> Response {
  members.new_password(
    request,
    caller,
    change.old_password,
    change.new_password,
    database,
    (_, member) => member.to_response(),
  )
}
