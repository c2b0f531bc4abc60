// The routes for a film's running order.
import error
import server/http { Request, Response, SignedIn }
import server/private_rows { Private }
import server/verbs { Verbs }
import ./access
import ./briefing
import ./departments { RunningOrder }
import ./state { database }
import ./text_rules { can_be_seen, Label, label_key }

pub fn add_routes(edit router: http.Router<Text>) {
  router.read("GET /films/:film/running-order", show)

  // The longest has 1,101 labels of 200 characters, and JSON may spell a character in 12 bytes.
  router.with(http.Options { max_body: 3 << 20 }, group => {
    group.write("PUT /films/:film/running-order", put)
  })
}

fn show(caller: SignedIn<Text>, request: Request, film: Str) -> RunningOrder {
  database.read(request, state => {
    briefing.running_order_of(state, access.reading(state, caller, film).reader)
  })
}

fn put(
  caller: SignedIn<Text>,
  request: Request,
  film: Str,
  form: http.Later<RunningOrder>,
) -> Response {
  database.write(request, caller, (state, tx) => {
    access.writing(state, tx, film).must_produce()
    order = form.read()  // allow(mass-assignment): the producer sets every field of it
    validate(order)
    state.running_orders.put(film, Private(film, order))
    http.json_of(200, order)
  })
}

fn validate(order: RunningOrder) {
  roles = order.departments.flat_map(department => department.roles)
  is_small = order.departments.size <= 100 and roles.size <= 1_000
  error.check(is_small, "A film may have 100 departments, with 1,000 roles.", code: "too_many")

  headings = order.departments.map(department => department.heading) + [order.others]
  is_visible = (headings + roles).all(label => can_be_seen(label))
  error.check(is_visible, "A heading or a role can't be invisible.", code: "invisible")
  error.check(are_distinct(roles), "A role is listed twice.", code: "role_twice")
  error.check(
    are_distinct(headings),
    "A heading is given twice, counting the one for other roles.",
    code: "heading_twice",
  )
}

fn are_distinct(labels: [Label]) -> Bool {
  Set.of(labels.map(label => label_key(label))).size == labels.size
}
