// The report of what has most likely failed.
import json { Json }
import time { Timestamp }
import server/http { Request }
import server/verbs { Verbs }
import ./access { Operator }
import ./blame { Incident }
import ./reports { PageSize, read_window }
import ./span { Second, Span, second_of, timestamp }
import ./state { State, database }
import ./survey { Survey }
import ./tree { Tree }

pub fn add_routes(edit router: http.Router<Text>) {
  router.with(http.Options { cpu: 5s, memory: 1 << 30 }, group => {
    group.read("GET /incidents", list_incidents)
  })
}

data IncidentQuery is http.Query { from: Text?, to: Text?, offset: Size = 0, limit: PageSize = 100 }

type SuspectView = connection(Text) | device(Text)

data SilenceView { device: Text, start: Timestamp, end: Timestamp, files: Int }

data IncidentView {
  suspect: SuspectView,
  start: Timestamp,
  end: Timestamp,
  devices: Int,
  files: Int,
  silences: List<SilenceView>,
}

data IncidentPage is Json { total: Int, incidents: List<IncidentView> }

fn list_incidents(_: Operator, request: Request, query: IncidentQuery) -> IncidentPage {
  now = second_of(Clock.now())
  window = read_window(query.from, query.to, now)
  database.read(request, state => {
    Survey { tree, ids, devices } = Survey.of(state, window, now)

    // Silences are judged whole and only then cut to the window, since a device with a long period
    // may have all of its missing files before it.
    incidents = blame.find_incidents(tree, devices).filter_map(it => it.during(window))

    // The widest come first, and then the latest.
    ranked = List
      .filled_by(incidents.size, at => {
        (-incidents[at].device_count(), -incidents[at].span.end, at)
      })
      .sorted()

    page = ranked[min(query.offset, ranked.size)..].first_items(query.limit)
    views = page.map(((_, _, at)) => incident_view(incidents[at], tree, ids))
    IncidentPage { total: incidents.size, incidents: views }
  })
}

fn incident_view(incident: Incident, tree: Tree, device_ids: [Text]) -> IncidentView {
  silences = incident.silences.map(silence => SilenceView {
    device: device_ids[silence.device],
    start: timestamp(silence.files.span.start),
    end: timestamp(silence.files.span.end),
    files: silence.files.file_count(),
  })

  IncidentView {
    suspect: match incident.suspect {
      :connection(at) => :connection(tree.nodes[at].id)
      :device(at) => :device(device_ids[at])
    },
    start: timestamp(incident.span.start),
    end: timestamp(incident.span.end),
    devices: incident.device_count(),
    files: silences.sum(silence => silence.files),
    silences,
  }
}
