// The rescue teams, and where they're deployed.
import error
import json { Json }
import sql { Row }
import server/db { Page, Tx }
import server/http { Created }
import server/tables
import server/verbs { Verbs }
import ./access { Coordinator, Member }
import ./fields { Added, Name, Paging }
import ./log
import ./store

pub fn add_routes(edit router: http.Router<Text>) {
  router.change("POST /teams", add_team)
  router.read("GET /teams", list_teams)
  router.change("POST /incidents/:id/deployments", deploy)
  router.change("POST /deployments/:id/return", record_return)
}

type Teams {}
Teams is tables.Shared { name = "team" }

data NewTeam is Json { name: Name }

fn add_team(_: Coordinator, edit tx: Tx, new: NewTeam) -> Created<Added> {
  added = tx.execute_one<Added>("""
    insert into {Teams.rows()} (name) values ({new.name}) on conflict (name) do nothing returning id
    """)
  Created(added else fail error.conflict("there's a team of that name", code: "name_taken"))
}

// `incident_id` is where the team is out, if it is.
data Team is Json, Row { id: Int, name: Text, incident_id: Int? }

fn teams() -> sql.Rows<Team> {
  """
    select team.id, team.name, call.incident_id from {Teams.rows()}
    left join {store.deployments()} on deployment.team_id = team.id and not deployment.is_back
    left join {store.calls()} on call.id = deployment.call_id
    """
}

fn list_teams(_: Member, paging: Paging) -> Page<Team> {
  db.page<Team>(teams(), "id", paging.page())
}

data NewDeployment is Json { team_id: Int }

fn deploy(member: Member, edit tx: Tx, id: Int, new: NewDeployment) -> Created<Added> {
  team = error.check_field("team_id", tx.find<Team>(teams(), new.team_id), "isn't a team")
  if team.incident_id is not none {
    fail error.conflict("that team is already out", code: "team_is_out")
  }

  deployment_id = store.next_id(edit tx, "deployment_id_seq")
  changed = store.change(edit tx, id, incident => incident.deploy(deployment_id, id, team.id))
  log.add(edit tx, changed, member.id, :team, "{team.name} deployed")
  Created(Added { id: deployment_id })
}

pub data DeployedTeam is Json, Row {
  id: Int,
  call_id: Int,
  team_id: Int,
  name: Text,
  is_back: Bool,
}

fn deployed_teams() -> sql.Rows<DeployedTeam> {
  """
    select deployment.*, team.name
    from {store.deployments()} join {Teams.rows()} on team.id = deployment.team_id
    """
}

pub fn deployed_for(edit tx: Tx, call_ids: [Int]) -> List<DeployedTeam> {
  tx.all<DeployedTeam>(
    "select * from {deployed_teams()} where call_id = any({call_ids}) order by id"
  )
}

pub fn find_deployment(edit tx: Tx, id: Int) -> DeployedTeam {
  error.found(tx.find<DeployedTeam>(deployed_teams(), id))
}

fn record_return(member: Member, edit tx: Tx, id: Int) {
  team = find_deployment(edit tx, id)
  changed = store.change(edit tx, team.call_id, incident => incident.record_return(id))
  log.add(edit tx, changed, member.id, :team, "{team.name} is back")
}
