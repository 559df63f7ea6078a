// The routes by which operators record planned work.
import error
import json { Json }
import time { Timestamp }
import server/http { Request, Response }
import server/rules
import server/verbs { Verbs }
import ./access { Operator }
import ./name { Name }
import ./queries { PageSize }
import ./schedule { Note, Work, max_work_seconds }
import ./span { Span, read_second, timestamp }
import ./state { State, database }

pub fn add_routes(edit router: http.Router<Text>) {
  // The longest list of devices takes 1 MB, or six times that if every character is escaped.
  router.with(http.Options { max_body: 8 << 20, cpu: 5s, memory: 1 << 30 }, group => {
    group.write("PUT /work/:id", put_work)
    group.read("GET /work/:id", show_work)
    group.write("DELETE /work/:id", delete_work)
    group.read("GET /work", list_work)
  })
}

type Devices = List<Name>
  where 1 <= it.size <= 5000 and Set.of(it).size == it.size, "must be 1 to 5,000 different ids"

data NewWork is Json { start: Text, end: Text, note: Note?, connection: Name?, devices: Devices? }

data WorkView is Json {
  id: Text,
  start: Timestamp,
  end: Timestamp,
  note: Text?,
  connection: Text?,
  devices: List<Name>?,
}

fn work_view(id: Str, take work: Work) -> WorkView {
  Work { span, note, connection, devices } = take work
  WorkView {
    id,
    start: timestamp(span.start),
    end: timestamp(span.end),
    note,
    connection,
    devices: if devices.is_empty() { none } else { devices },
  }
}

fn put_work(operator: Operator, request: Request, id: Str, given: NewWork) -> Response {
  name = error.check_field("id", Name.of(id), "must be formed like a device's id")
  work = read_work(given)
  database.write(request, rules.staff(operator), (state, _) => {
    check_is_in_network(state, work)
    did_replace = state.schedule.put(name, work)
    http.json_of(if did_replace { 200 } else { 201 }, work_view(name, work))
  })
}

fn read_work(given: NewWork) -> Work {
  start = read_second("start", given.start)
  end = read_second("end", given.end)
  if not (1 <= end - start <= max_work_seconds) {
    fail error.bad_request("Work lasts from a second to 31 days.", code: "bad_period")
  }

  if (given.connection is none) == (given.devices is none) {
    fail error.bad_request("Give exactly one of `connection` and `devices`.", code: "bad_target")
  }

  devices: List<Name> = given.devices else []
  Work { span: Span { start, end }, note: given.note, connection: given.connection, devices }
}

fn check_is_in_network(state: State, work: Work) {
  if work.connection is some(id) and not state.connections.has(id) {
    failure = error.bad_request("isn't in the network", code: "unknown_connection")
    fail error.with_field(failure, "connection")
  }

  if work.devices.find_where(id => state.devices.get(id)?.connection is none) is some(at) {
    failure = error.bad_request("isn't in the network", code: "unknown_device")
    fail error.with_field(failure, "devices[{at}]")
  }
}

fn show_work(_: Operator, request: Request, id: Str) -> WorkView {
  work_view(id, error.found(database.read(request, state => state.schedule.work.get(id))))
}

fn delete_work(operator: Operator, request: Request, id: Str) -> Response {
  database.write(request, rules.staff(operator), (state, _) => {
    if not state.schedule.remove(id) { fail error.not_found() }
    http.empty(204)
  })
}

data WorkQuery is http.Query { offset: Size = 0, limit: PageSize = 100 }

data WorkPage is Json { total: Int, work: List<WorkView> }

fn list_work(_: Operator, request: Request, query: WorkQuery) -> WorkPage {
  database.read(request, state => {
    var page = List<WorkView>(), passed = 0
    for row in state.schedule.work.all_by(it => it.latest_first).limit(query.offset + query.limit) {
      if passed < query.offset { passed += 1 } else { page.push(work_view(row.key(), row.value())) }
    }

    WorkPage { total: state.schedule.work.size(), work: page }
  })
}
