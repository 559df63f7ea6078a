// Who is calling. Operators have tokens in a setting, and they issue a key to each device.
import codec
import error
import json
import server/auth
import server/config
import server/http { Request, Response }
import server/rules
import server/verbs { Verbs }
import ./state { database }

const device_role = 0
pub const operator_role = 1

// An upload keeps several files open, so without a limit one device could shut out all the others.
// This is enough to send a day's quarter-hourly files at once.
pub const max_open_calls = 100

// An operator may be sending files for the whole network, so gets this many times as many.
const operator_share = 50_000

pub type Operator = http.Staff<Text>

pub fn add_routes(edit router: http.Router<Text>) {
  router.write("POST /devices/:device/key", issue_key)
}

// The prefix keeps a device from sharing an id with an operator.
pub fn caller_id(device: Str) -> Text { "device:{device}" }

pub fn sign_in(operators: config.Tokens, request: http.SignInRequest) -> auth.SignIn<Text> {
  if auth.verify_token(request.bearer(), operators) is some(proof) {
    return auth.by_proof(proof, operator_role).with_tenant_size(_ => operator_share)
  }

  auth.by_hash(request.bearer(), hash => {
    device = database.state().device_with_key(codec.hex(hash)) else return :unknown
    :found(caller_id(device), device_role)
  })
}

pub fn is_operator(caller: http.SignedIn<Text>) -> Bool { caller.role >= operator_role }

// Fails with 403 unless the caller is that device, or an operator.
pub fn check_acts_for(caller: http.SignedIn<Text>, device: Str) {
  claim succeeds == (caller.role >= operator_role or caller.id == "device:{device}")

  if not is_operator(caller) and caller.id != caller_id(device) { fail error.forbidden() }
}

// The new key replaces any that the device had.
fn issue_key(operator: Operator, request: Request, device: Str) -> Response {
  key = auth.new_token()
  database.write(request, rules.staff(operator), (state, _) => {
    var row = state.active_device(device)
    row.key_hash = codec.hex(key.hash)
    state.devices.put(device, row)
    http.json(201, json.object().put("device", device).finish()).with_token("key", key)
  })
}
