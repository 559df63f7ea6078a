// The report of what has most likely failed.
import json { Json }
import time { Timestamp }
import server/http { Request }
import server/verbs { Verbs }
import ./access { Operator }
import ./blame { Incident }
import ./blame_terms { times_in_failed_runs, times_reported }
import ./clearing { is_uncleared }
import ./expected { has_failed }
import ./held_up
import ./queries { PageSize, read_window }
import ./schedule { is_booked }
import ./senders { is_valid, sent_nothing }
import ./span { Second, Span, second_of, timestamp }
import ./state { State, database }
import ./survey { Survey }
import ./survey_terms { is_saved_tree }
import ./tree { Tree, is_behind }
import ./work_terms { is_covered, is_first_to_cover, site_at }

pub fn add_routes(edit router: http.Router<Text>) {
  router.with(http.Options { cpu: 5s, memory: 1 << 30 }, group => {
    group.read("GET /incidents", list_incidents)
  })
}

data IncidentQuery is http.Query { from: Text?, to: Text?, offset: Size = 0, limit: PageSize = 100 }

type SuspectView = connection(Text) | device(Text) | work(Text)

data FailedRunView { device: Text, start: Timestamp, end: Timestamp, files: Int }

data IncidentView {
  suspect: SuspectView,
  start: Timestamp,
  end: Timestamp,
  devices: Int,
  files: Int,
  silences: List<FailedRunView>,  // The API's word. One silence may hold several of these.
}

data IncidentPage is Json { total: Int, incidents: List<IncidentView> }

fn list_incidents(_: Operator, request: Request, query: IncidentQuery) -> IncidentPage {
  now = second_of(Clock.now())
  window = read_window(query.from, query.to, now)
  database.read(request, state => {
    Report { tree, ids, incidents } = Report.of(state, window, now)

    // Planned work comes last. Within each kind the widest come first, and then the latest.
    ranked = List
      .filled_by(incidents.size, at => {
        it = incidents[at]
        (it.suspect is :work(_), -it.device_count(), -it.span.end, at)
      })
      .sorted()

    page = ranked[min(query.offset, ranked.size)..].first_items(query.limit)
    views = page.map(((_, _, _, at)) => incident_view(incidents[at], tree, ids))
    IncidentPage { total: incidents.size, incidents: views }
  })
}

// An incident's devices are positions in `ids`, and its connection is one in `tree`.
data Report { tree: Tree, ids: List<Text>, incidents: List<Incident> }

fn Report.of(state: State, window: Span, now: Second) -> Report {
  claim is_saved_tree(state, result.tree)

  // A connection is never blamed for a time that a file has come through it for, or that a device
  // behind it has sent a file for, even if that device has been retired.
  claim if is_valid(state) {
    every it in result.incidents { blames_only_silence(state, result.tree, it) }
  }

  // Each missing or lost file in the window is listed exactly once, and no other file is.
  claim every id: Text {
    if state.devices.row(id)?.connection is not none { result.ids.has(id) }
  }

  claim every j in 0..result.ids.size {
    every i in 0..j { result.ids[i] != result.ids[j] }
  }

  claim if is_valid(state) and is_booked(state.schedule) {
    every device, id in result.ids {
      every file: Span {
        times_reported(result.incidents, device, file)
          == if file.overlaps(window) and has_failed(state, id, file, now) { 1 } else { 0 }
      }
    }
  }

  // A file that work covers is put down to the first work that does, and no other file is put down
  // to work.
  claim if is_valid(state) and is_booked(state.schedule) {
    every it in result.incidents { follows_the_work(state, result.tree, result.ids, it) }
  }

  Survey { tree, ids, devices: surveyed, uncleared } = Survey.of(state, window, now)
  var devices = surveyed
  planned = held_up.take_covered(state, tree, ids, edit devices, window)

  // Silences are judged whole and only then cut to the window, since a device with a long period
  // may have all of its missing files before it.
  found = blame.find_incidents(tree, devices, uncleared) + planned
  prove if is_valid(state) {
    every it in found { blames_only_silence(state, tree, it) }
  }

  prove if is_valid(state) and is_booked(state.schedule) {
    every it in found { follows_the_work(state, tree, ids, it) }
  }

  var incidents = List<Incident>()
  for done, whole in found {
    invariant if is_valid(state) {
      every it in incidents { blames_only_silence(state, tree, it) }
    }

    invariant if is_valid(state) and is_booked(state.schedule) {
      every it in incidents { follows_the_work(state, tree, ids, it) }
    }

    invariant every device in 0..ids.size {
      every file: Span {
        times_reported(incidents, device, file)
          == if file.overlaps(window) { times_reported(found[..done], device, file) } else { 0 }
      }
    }

    if whole.during(window) is some(part) { incidents.push(part) }
  }

  Report { tree, ids, incidents }
}

spec fn blames_only_silence(state: State, tree: Tree, incident: Incident) -> Bool {
  :connection(blamed) = incident.suspect else return true
  connection = tree.nodes.get(blamed)?.id else return false
  is_uncleared(state.cleared, connection, incident.span) and every id: Text {
    every home, node in tree.nodes {
      if state.devices.row(id)?.last_connection() == node.id and is_behind(tree, home, blamed) {
        sent_nothing(state, id, incident.span)
      }
    }
  }
}

spec fn follows_the_work(state: State, tree: Tree, ids: [Text], incident: Incident) -> Bool {
  every device, id in ids {
    every home, node in tree.nodes {
      every file: Span {
        if state.devices.row(id)?.last_connection() == node.id
            and times_in_failed_runs(incident.runs, device, file) > 0 {
          match incident.suspect {
            :work(work) => is_first_to_cover(state, tree, site_at(state, id, home), work, file)
            :connection(_) | :device(_) =>
              not is_covered(state, tree, site_at(state, id, home), file)
          }
        }
      }
    }
  }
}

fn incident_view(incident: Incident, tree: Tree, device_ids: [Text]) -> IncidentView {
  runs = incident.runs.map(run => FailedRunView {
    device: device_ids[run.device],
    start: timestamp(run.files.span.start),
    end: timestamp(run.files.span.end),
    files: run.files.file_count(),
  })

  IncidentView {
    suspect: match incident.suspect {
      :connection(at) => :connection(tree.nodes[at].id)
      :device(at) => :device(device_ids[at])
      :work(id) => :work(id)
    },
    start: timestamp(incident.span.start),
    end: timestamp(incident.span.end),
    devices: incident.device_count(),
    files: runs.sum(run => run.files),
    silences: runs,
  }
}
