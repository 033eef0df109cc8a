// The routes for one size of a pattern, which is all that a test knitter sees.
import json { Json }
import server/http { Request, SignedIn }
import server/members { Members }
import server/verbs { Verbs }
import ./access { Viewer }
import ./pattern { Name }
import ./reports { SizeReport }
import ./state { State, database }

pub fn add_routes(edit router: http.Router<Text>) {
  router.read("GET /assignments", list_assignments)
  router.read("GET /patterns/:id/sizes/:size", show)
}

type PageSize = Int where 1 <= it <= 200
data Wanted is http.Query { from: Text = "", limit: PageSize = 50 }

data Assigned { pattern: Text, title: Text, size: Text, member: Text }
data Assignments { assignments: List<Assigned>, next: Text? }
Assignments is Json { writes_null = true }

fn list_assignments(caller: SignedIn<Text>, request: Request, wanted: Wanted) -> Assignments {
  database.read(request, state => {
    viewer = access.viewer_for(caller)
    rows = state.knitters.all_with_key(it => it.member, viewer.id)
    page = rows.page(wanted.from, wanted.limit, ((id, member), assigned) => {
      one = try access.size_at(state, viewer, id, assigned.size)
      Assigned { pattern: id, title: one.title(), size: one.name(), member }
    })

    Assignments { assignments: page.items, next: page.next }
  })
}

fn show(caller: SignedIn<Text>, request: Request, id: Str, size: Name) -> SizeReport {
  members = database.members()
  database.read(request, state => report(state, access.viewer_for(caller), id, size, members))
}

pub fn report(state: State, viewer: Viewer, id: Str, size: Name, members: Members) -> SizeReport {
  reports.size_report(access.size_named(state, viewer, id, size), members)
}
