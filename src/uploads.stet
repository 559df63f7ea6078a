// The drop box. A file is known by its device and the period that it covers, and never by when it
// arrived.
import error
import json { Json }
import time { Timestamp }
import server/attachments
import server/http { Request, SignedIn }
import server/rules
import server/verbs { Verbs }
import ./access
import ./keeping { Delivery, Kept, keep }
import ./span { Length, Second, Span, read_second, second_of, timestamp }
import ./state { State, Upload, database }

const max_file_bytes = 64 << 20

// How far ahead of ours a device's clock may be, in seconds.
const max_clock_error = 300

// Each device's quota.
pub const quota = attachments.Options {
  max_bytes_per_owner: 1 << 40,
  max_files_per_owner: 10_000_000,
}

pub fn add_routes(edit router: http.Router<Text>) {
  // A long file may join thousands of clearances on each of its connections.
  router.with(http.Options { max_body: max_file_bytes, stream_body: true, cpu: 10s }, group => {
    group.write_stream("PUT /devices/:device/files/:start/:end", upload)
  })

  router.stream("GET /devices/:device/files/:start/:end", download)
}

fn read_period(start_text: Str, end_text: Str) -> Span {
  start = read_second("start", start_text)
  end = read_second("end", end_text)
  if Length.of(end - start) is none {
    fail error.bad_request("A period lasts from a second to 31 days.", code: "bad_period")
  }

  Span { start, end }
}

fn upload(
  caller: SignedIn<Text>,
  edit out: http.Stream,
  device: Str,
  start: Str,
  end: Str,
  request: Request,
) {
  claim before find_file(_, owner, _) { access.check_acts_for(caller, owner) returned _ }
  claim before attachments.receive { access.check_acts_for(caller, device) returned _ }

  access.check_acts_for(caller, device)
  period = read_period(start, end)
  is_from_device = not access.is_operator(caller)
  admission = admit(caller, request, device, period)
  attachments.receive(
    request,
    admission.author,
    database.upload_folder(),
    max_file_bytes,
    edit out,
    database,
    (state, tx) => {
      _ = state.active_device(device)
      check_has_ended(period, second_of(tx.now))
      copy device
    },
    (state, tx, content) => {
      if admission.may_use_reserve { tx.allow_when_full() }
      delivery = Delivery { device, period, now: second_of(tx.now), is_from_device }
      Kept { file, is_new } = keep(edit state, delivery, content)
      http.json_of(if is_new { 201 } else { 200 }, receipt(period, file))
    },
  )
}

// How an upload is let in. That has to be settled before its body is read, whereas `keep` goes by
// what's stored once it has all come.
data Admission { author: rules.Actor<Text>, may_use_reserve: Bool }

fn admit(caller: SignedIn<Text>, request: Request, device: Str, period: Span) -> Admission {
  author = rules.caller(caller)
  if find_file(request, device, period) is none {
    return Admission { author, may_use_reserve: false }
  }

  // A repeat may have a damaged file to put right, so it's never answered from its idempotency key.
  // It only swaps one copy for another, so it may use the reserve when memory is full.
  Admission { author: author.ignore_idempotency_key(), may_use_reserve: true }
}

fn find_file(request: Request, device: Str, period: Span) -> Upload? {
  database.read(request, state => state.upload_for(device, period))
}

// A file from the future would hide a silence that hasn't happened yet.
fn check_has_ended(period: Span, now: Second) {
  if period.end > now + max_clock_error {
    fail error.bad_request("That period hasn't ended. Check the clock.", code: "not_ended")
  }
}

data Receipt is Json {
  start: Timestamp,
  end: Timestamp,
  arrived_at: Timestamp,
  bytes: Int,
  sha256: Text,
}

fn receipt(period: Span, kept: Upload) -> Receipt {
  Receipt {
    start: timestamp(period.start),
    end: timestamp(period.end),
    arrived_at: timestamp(kept.arrived),
    bytes: kept.content.blob.size,
    sha256: kept.content.sha256,
  }
}

fn download(
  caller: SignedIn<Text>,
  edit out: http.Stream,
  device: Str,
  start: Str,
  end: Str,
  request: Request,
) {
  // Nothing is looked up or sent for another device, so not even a 404 tells of its files.
  claim before State.upload_for(_, owner, _) { access.check_acts_for(caller, owner) returned _ }
  claim before attachments.send { access.check_acts_for(caller, device) returned _ }

  access.check_acts_for(caller, device)
  period = read_period(start, end)
  name = "{device}_{period.start}_{period.end}"
  folder = database.upload_folder()
  var content = error.found(find_file(request, device, period)).content
  loop {
    attachments.send(request, folder, content, "application/octet-stream", name, edit out) catch e {
      // A repeat may have replaced that copy before it was opened.
      latest = error.found(find_file(request, device, period)).content
      if out.status() != 0 or latest == content { fail e }
      content = latest
      continue
    }

    return
  }
}
