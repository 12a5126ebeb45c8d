// The queue of devices that wait for a person. rulings.stet has the routes that rule on them.
import sql { Row }
import server/db { Page }
import server/http
import server/verbs { Verbs }
import ./access { Auditor }
import ./admission { Trust }
import ./lists { Paging }
import ./sightings { Standing, standings }

pub fn add_routes(edit router: http.Router<Text>) { router.read("GET /queue", list_queue) }

data Filter is http.Query { workstation_id: Int? = none }

data Waiting is Row { standing: Standing, trust_now: Trust }

// A ruling is made on the port's level now, so that's shown in place of its level at the decision.
fn Waiting.shown(self) -> Standing { Standing { ..@standing, trust: @trust_now } }

fn list_queue(_: Auditor, filter: Filter, paging: Paging<Filter>) -> Page<Standing> {
  seen = sightings.Filter { workstation_id: filter.workstation_id }.rows()
  waiting = seen.where("status = 'waiting'")
  rows: sql.Rows<Waiting> = """
    select standing.*, coalesce(port.trust, 'untrusted') as trust_now
    from {standings(waiting)} standing
    left join {access.ports()} on port.workstation_id = standing.workstation_id and port.name = standing.port
    """
  page = db.page<Waiting>(rows, "id", paging.page())
  Page { items: page.items.map(one => one.shown()), next: page.next }
}
