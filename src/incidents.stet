// The report of what has most likely failed.
import json { Json }
import time { Timestamp }
import server/http { Request }
import server/verbs { Verbs }
import ./access { Operator }
import ./blame { Evidence, Incident }
import ./gap { Gap }
import ./quiet { Sender }
import ./reports { PageSize, read_window }
import ./run { Run }
import ./span { Second, Span, second_of, timestamp }
import ./state { Device, State, database }
import ./tree { Tree }

pub fn add_routes(edit router: http.Router<Text>) {
  router.with(http.Options { cpu: 5s, memory: 1 << 30 }, group => {
    group.read("GET /incidents", list_incidents)
  })
}

data IncidentQuery is http.Query { from: Text?, to: Text?, offset: Size = 0, limit: PageSize = 100 }

type SuspectView = connection(Text) | device(Text)

data SilenceView { device: Text, start: Timestamp, end: Timestamp, files: Int }

data IncidentView {
  suspect: SuspectView,
  start: Timestamp,
  end: Timestamp,
  devices: Int,
  files: Int,
  silences: List<SilenceView>,
}

data IncidentPage is Json { total: Int, incidents: List<IncidentView> }

fn list_incidents(_: Operator, request: Request, query: IncidentQuery) -> IncidentPage {
  now = second_of(Clock.now())
  window = read_window(query.from, query.to, now)
  database.read(request, state => {
    tree = Tree.of(state.list_connections()) catch _ { panic("only a tree is saved") }
    var ids = List<Text>(), devices = List<Evidence>()
    for row in state.devices.all() {
      (id, device) = (row.key(), row.value())
      if device.is_retired() { continue }

      devices.push(evidence(tree, device, state.gaps_during(id, window), now))
      ids.push(id)
    }

    // Silences are judged whole and only then cut to the window, since a device with a long period
    // may have all of its missing files before it.
    incidents = blame.find_incidents(tree, devices).filter_map(it => it.during(window))

    // The widest come first, and then the latest.
    ranked = List
      .filled_by(incidents.size, at => {
        (-incidents[at].device_count(), -incidents[at].span.end, at)
      })
      .sorted()

    page = ranked[min(query.offset, ranked.size)..].first_items(query.limit)
    views = page.map(((_, _, at)) => incident_view(incidents[at], tree, ids))
    IncidentPage { total: incidents.size, incidents: views }
  })
}

fn evidence(tree: Tree, device: Device, gaps: [Gap], now: Second) -> Evidence {
  connection = tree.position(device.connection else panic("the device isn't retired"))
    else panic("a device's connection is in the tree")

  var failed = List<Run>(), awaited = List<Span>()
  for gap in gaps {
    run = gap.expected() else continue
    deadlines = device.deadlines(run.period)
    if deadlines.awaited_files(run, now) is some(files) { awaited.push(files.span) }
    if deadlines.failed_files(run, now) is some(files) { failed.push(files) }
  }

  Evidence { sender: Sender { connection, gaps: gaps.map(gap => gap.span) }, failed, awaited }
}

fn incident_view(incident: Incident, tree: Tree, device_ids: [Text]) -> IncidentView {
  silences = incident.silences.map(silence => SilenceView {
    device: device_ids[silence.device],
    start: timestamp(silence.files.span.start),
    end: timestamp(silence.files.span.end),
    files: silence.files.file_count(),
  })

  IncidentView {
    suspect: match incident.suspect {
      :connection(at) => :connection(tree.nodes[at].id)
      :device(at) => :device(device_ids[at])
    },
    start: timestamp(incident.span.start),
    end: timestamp(incident.span.end),
    devices: incident.device_count(),
    files: silences.sum(silence => silence.files),
    silences,
  }
}
