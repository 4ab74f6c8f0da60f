import keys
import server/scenarios { Reply }
import ./scene { Team, bonn, created, deliver, judge, pisa, with_server }

with scenarios
with Keys, keys.KeyChecks = scene.test_keys()

// Pisa delivers ten, and Bonn's test passes them.
fn set_up_tested_modules() -> Team {
  team = scene.set_up_split_work(infn_cash: 500)
  batch = deliver(team, pisa, "P1", 10).batch
  _ = created(judge(team, batch, "testing", bonn, 10))
  team
}

fn refuses(reply: Reply, parameter: Str) -> Bool {
  reply.status() == 400
    and reply.text_at("field") == parameter
    and reply.text_at("error").contains(parameter)
}

test "a mistyped or empty filter is refused, and doesn't give everyone's figures" {
  with_server(() => {
    team = set_up_tested_modules()
    for path in ["/credits?institute_id=1", "/credits?institute_id=1&limit=1"] {
      expect team.board.get(path).int_at("items.size") == 1
    }

    for (path, parameter) in [
      ("/credits?institute=1", "institute"),
      ("/credits?institute_id=", "institute_id"),
      ("/balances?agency_id=1", "agency_id"),
      ("/balances/total?as_of=2026-01-01", "as_of"),
      ("/corrections?entry_id=1", "entry_id"),
      ("/components/1?x=1", "x"),
      ("/assemblies/1/hold-ups?stages=delivery", "stages"),
    ] {
      expect refuses(team.board.get(path), parameter)
    }

    expect scenarios.anonymous().get("/credits?institute=1").status() == 401
    expect team.board.get("/assemblies/1/hold-ups?stage=delivery").int_at("items.size") == 0
    expect scenarios.anonymous().get("/healthz?x=1").status() == 200
  })
}

// Each filter has a value that leaves out something that the route would show without it.
data Route { path: Text, is_list: Bool = true, filters: List<(Text, Text)> = [] }

const routes: List<Route> = [
  Route { path: "/accounts" },
  Route { path: "/agencies" },
  Route { path: "/agencies/1/payments" },
  Route { path: "/amendments", filters: [("component_id", "9"), ("status", "rejected")] },
  Route { path: "/amendments/1", is_list: false },
  Route { path: "/assemblies" },
  Route { path: "/assemblies/1/hold-ups", filters: [("stage", "delivery")] },
  Route { path: "/balances" },
  Route { path: "/balances/total", is_list: false },
  Route { path: "/batches", filters: [("component_id", "9"), ("institute_id", "9")] },
  Route { path: "/batches/1", is_list: false },
  Route { path: "/batches/1/acceptances" },
  Route { path: "/components", filters: [("assembly_id", "9")] },
  Route { path: "/components/1", is_list: false },
  Route { path: "/corrections", filters: [("status", "rejected")] },
  Route { path: "/corrections/1", is_list: false },
  Route { path: "/credits", filters: [("component_id", "9"), ("institute_id", "9")] },
  Route { path: "/institutes" },
]

// Returns the queries that the route answered wrongly.
fn Route.mistakes(self, reader: scenarios.TestClient) -> List<Text> {
  var wrong = List<Text>()
  whole = reader.get(@path)
  expect whole.status() == 200

  // Every other route's filters, and slips in its own.
  var unknown = routes.flat_map(route => route.filters).filter(filter => not @filters.has(filter))
  if not @is_list { unknown += [("limit", "1"), ("after", "1")] }
  for (name, value) in @filters {
    unknown += [name.upper_ascii(), "{name}s", "{name}.0", name[1..]].map(slip => (slip, value))
  }

  for (name, value) in unknown {
    valid = if @is_list { "limit=1&" } else { "" }
    for query in ["{name}={value}", "{name}=", name, "{valid}{name}={value}"] {
      if not refuses(reader.get("{@path}?{query}"), name) { wrong.push(query) }
    }

    expect scenarios.anonymous().get("{@path}?{name}={value}").status() == 401
  }

  for (name, value) in @filters {
    for query in [
      name,
      "{name}=",
      "{name}=+",
      "{name}=&{name}={value}",
      "{name}={value}&{name}=1",
    ] {
      if reader.get("{@path}?{query}").status() != 400 { wrong.push(query) }
    }

    for query in ["{name}={value}", "&{name.replace("t", "%74")}={value}&"] {
      filtered = reader.get("{@path}?{query}")
      if filtered.status() != 200 or filtered.body == whole.body { wrong.push(query) }
    }
  }

  for query in ["=1", "%FF=1", "limit="] {
    if reader.get("{@path}?{query}").status() != 400 { wrong.push(query) }
  }

  if reader.call("HEAD", "{@path}?x=1", "").status() != 400 { wrong.push("HEAD") }
  for query in if @is_list { ["", "limit=100", "after="] } else { ["", "&", "&&"] } {
    if reader.get("{@path}?{query}").body != whole.body { wrong.push(query) }
  }

  wrong
}

test "each parameter that a GET is sent either takes effect or is refused" {
  with_server(() => {
    team = set_up_tested_modules()
    _ = created(team.pisa.post("/amendments", scene.proposal("spares", pisa, [1, 0, 0])))
    _ = created(scene.propose_correction(team, "report", 2))
    var wrong = List<(Text, List<Text>)>()
    for route in routes {
      mistakes = route.mistakes(if route.path == "/accounts" { scene.admin() } else { team.board })
      if not mistakes.is_empty() { wrong.push((route.path, mistakes)) }
    }

    expect wrong == []
  })
}
