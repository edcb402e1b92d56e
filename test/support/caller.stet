// Calls to the built server, each of which has to get the right status in time.
import json { Json }
import settings
import web
import ./api { Refusal }

pub const password = "a long password"

// No call is waited for longer than this, which is more than the server allows any.
pub const longest_wait = 6m

// `limit` is how long each call may take.
pub type Caller { client: web.Client, limit: Duration }

fn stranger() -> Caller {
  Caller {
    client: web.Client { site: web.site(url()), timeout: longest_wait },
    limit: longest_wait,
  }
}

fn url() -> Url { settings.url("URL") else panic("URL isn't set") }

data Session is Json { token: Text }
data Invited is Json { code: Text }

pub fn log_in(name: Str) -> Caller {
  var caller = stranger()
  login = json.object().put("name", name).put("password", password).finish()
  token = caller.post<Session>("/login", login, 200).token
  caller.client.auth = web.bearer_from_secret(token, url())
  caller
}

// Invites an administrator, who joins and logs in.
pub fn Caller.invite(self, name: Str) -> Caller {
  code = @post<Invited>("/administrators", json.object().put("name", name).finish(), 201).code
  joining = json.object().put("code", code).put("password", password).finish()
  _ = stranger().call("/join", joining, 204)
  log_in(name)
}

pub fn Caller.with_limit(self, limit: Duration) -> Caller { Caller { ..self, limit } }

fn Caller.send(self, path: Url, request: web.Request, status: Int) -> List<u8> {
  started = Clock.monotonic()
  :response(reply) = @client.send(path, request) else panic("no response")
  took = Clock.monotonic() - started
  if reply.status != status or took > @limit {
    panic("a call should get {status} within {@limit}, but got {reply.status} after {took}")
  }

  reply.body
}

// Returns the reply's body. With a body of its own, the call is a POST.
pub fn Caller.call(
  self,
  path: Url,
  body: Str?,
  status: Int,
  headers: [(Str, Str)] = [],
) -> List<u8> {
  request = if body is some(text) {
    web.Request { method: "POST", headers, body: :json(text) }
  } else {
    web.Request { headers, max_body: 64 << 20 }  // This has room for the largest download.
  }

  @send(path, request, status)
}

pub fn Caller.get<T: Json + Owned>(self, path: Url) -> T { json.decode<T>(@call(path, none, 200)) }

pub fn Caller.post<T: Json + Owned>(self, path: Url, body: Str, status: Int) -> T {
  json.decode<T>(@call(path, body, status))
}

pub fn Caller.delete(self, path: Url) { _ = @send(path, web.Request { method: "DELETE" }, 204) }

pub fn Caller.expect_refusal(self, path: Url, body: Str?, status: Int, code: Str) -> Refusal {
  refusal = json.decode<Refusal>(@call(path, body, status))
  if refusal.error != code {
    panic("a call should be refused as {code}, but got {refusal.error}")
  }

  refusal
}
